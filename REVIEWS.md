# Reviews

## 2027-01-08, of e3d066e

One bug was found, in the built page in Chromium on Linux.

### Bug: Undo and Redo in the Note field write one junction's note into another

Each case starts from an empty Cottage No. 1, and types the notes key by key.

1. Pick E, click the Note field and type `10 30`. Select it all and press Backspace. Pick F, click the Note field and press Ctrl+Z.
   - **Right:** E's note comes back, or else nothing changes. README.md says that Undo and Redo retrace each change, and F never had a note.
   - **Seen:** E stays empty, and F gets the shortlist `10 30`. It's still there after a reload, and Hint says "Your note at F leaves out its true temperature."
2. Note `30` on E and `50` on F. Pick E, click the Note field, and press Ctrl+Z and then Ctrl+Shift+Z.
   - **Right:** E has `30` and F has `50`, since a Redo only puts back what the Undo took.
   - **Seen:** Ctrl+Z does nothing. Ctrl+Shift+Z makes E's note `305050`, and saves it, so hints no longer read it.

The Undo button gets E's `30` back, but only until a reload or another puzzle. With the focus on a dial, both keys worked as they should.

### For the owner to decide

README.md names each of these, so they aren't counted as bugs.

- **Many inlets won't turn,** though the ticket lets any of them. B of a finished Tower No. 3 is refused, and no inlet of Guesthouse No. 106 turns. Of 850 random turns in Towers, 431 were refused. This is README.md's open question.
- **A save that's cut short loses everything, without a word.** Solve Cottage No. 1, take the last character off `shower-pipes`, and reload. All marks and solved puzzles are gone, and the page doesn't say so, or that it kept a copy.
- **A stray digit writes a wrong mark.** On E of Cottage No. 1, a stray 2 and then `30` saves 23°. The dial shows "0_" over it, and the page says only "A temperature is from 10° to 70°."

### What was tried, and held

- A model that shares no code with the page played 188 puzzles, from all four buildings, with random shortlists. It read the pipes from the drawing. Each puzzle had one solution. Each of 3,126 hint steps kept the true temperature, crossed out something new, and followed from its junction. "Note these down" wrote what the steps had found.
- In those puzzles, 4,700 random turns gave the model's dials, tubs and refusals, and changed nothing that was saved.
- The ticket's seven cases, and screenshots at 360, 820 and 1,280 pixels wide.
- About 30 odd notes, odd addresses and puzzle numbers, 260 steps of Undo, Back and Forward, and keys while a dialog is open.
- Double clicks and double taps on the buttons that finish a grid, in seven sizes of window.
- Two tabs on one puzzle, full storage, eight damaged or hand-edited saves, and a save of 2,000 puzzles.

No other browser was tried, nor a real screen reader or phone.
