# Reviews

## 2027-01-08, of e3d066e

One bug was found, in the built page in Chromium on Linux.

### Bug: Undo and Redo in the Note field write one junction's note into another

Each case starts from an empty Cottage No. 1, and types the notes key by key.

1. Pick E, click the Note field and type `10 30`. Select it all and press Backspace. Pick F, click the Note field and press Ctrl+Z.
   - **Right:** E's note comes back, or else nothing changes. README.md says that Undo and Redo retrace each change, and F never had a note.
   - **Seen:** E stays empty, and F gets the shortlist `10 30`. It's still there after a reload, and Hint says "Your note at F leaves out its true temperature."
2. Note `30` on E and `50` on F. Pick E, click the Note field, and press Ctrl+Z and then Ctrl+Shift+Z.
   - **Right:** E has `30` and F has `50`, since a Redo only puts back what the Undo took.
   - **Seen:** Ctrl+Z does nothing. Ctrl+Shift+Z makes E's note `305050`, and saves it, so hints no longer read it.

The Undo button gets E's `30` back, but only until a reload or another puzzle. With the focus on a dial, both keys worked as they should.

### For the owner to decide

README.md names each of these, so they aren't counted as bugs.

- **Many inlets won't turn,** though the ticket lets any of them. B of a finished Tower No. 3 is refused, and no inlet of Guesthouse No. 106 turns. Of 850 random turns in Towers, 431 were refused. This is README.md's open question.
- **A save that's cut short loses everything, without a word.** Solve Cottage No. 1, take the last character off `shower-pipes`, and reload. All marks and solved puzzles are gone, and the page doesn't say so, or that it kept a copy.
- **A stray digit writes a wrong mark.** On E of Cottage No. 1, a stray 2 and then `30` saves 23°. The dial shows "0_" over it, and the page says only "A temperature is from 10° to 70°."

### What was tried, and held

- A model that shares no code with the page played 188 puzzles, from all four buildings, with random shortlists. It read the pipes from the drawing. Each puzzle had one solution. Each of 3,126 hint steps kept the true temperature, crossed out something new, and followed from its junction. "Note these down" wrote what the steps had found.
- In those puzzles, 4,700 random turns gave the model's dials, tubs and refusals, and changed nothing that was saved.
- The ticket's seven cases, and screenshots at 360, 820 and 1,280 pixels wide.
- About 30 odd notes, odd addresses and puzzle numbers, 260 steps of Undo, Back and Forward, and keys while a dialog is open.
- Double clicks and double taps on the buttons that finish a grid, in seven sizes of window.
- Two tabs on one puzzle, full storage, eight damaged or hand-edited saves, and a save of 2,000 puzzles.

No other browser was tried, nor a real screen reader or phone.

## 2027-01-08, of 5aa960d

This second review looked where the first didn't. It found two more bugs, both small, in the built page in Chromium on Linux. The code hasn't changed, so the first review's bug is still there.

### Bug: Enter changes an inlet if Shift is held

On a French keyboard the digits are typed with Shift, so it can easily still be down for the Enter that ends a number. Each case is in Cottage No. 1.

1. In an empty grid, click A once, type `10` and press Shift+Enter.
   - **Right:** A stays at 10°. README.md says that a click or Space turns an inlet, "and Enter leaves it as it is".
   - **Seen:** A becomes 70°, which is wrong, and is still 70° after a reload.
2. In an empty grid, click B once, type `70` and press Shift+Enter.
   - **Right:** B stays at 70°.
   - **Seen:** B's mark is rubbed out, on the page and in the save.
3. Finish the grid, reach A by the arrows and press Shift+Enter.
   - **Right:** nothing changes. The ticket says that Enter still changes nothing on a finished grid.
   - **Seen:** A turns, and A, E and H show 70°.

Enter by itself, or with Ctrl, Alt or Meta, changed nothing.

### Bug: the Hint button runs off a touch screen that's 360 pixels wide

Open Cottage No. 1 at 360 by 700, with Chromium emulating a phone's touch screen. Leave the thermometer H selected, as it is on the first screen.

- **Right:** the page fits the screen, and Hint is inside its panel. That's the ticket's size of phone.
- **Seen:** Hint sticks out of its panel, the screen's edge cuts off its end, and the page is 368 pixels wide. At 320 pixels, more than half of the button is off the screen.

It fits once a junction is selected, or with a mouse in place of touch. The headings here were in DejaVu Serif, so a real phone's widths may differ.

### More of the first review's bug

Ctrl+Z changes a note from the Puzzle No. field too. In Cottage No. 1, type `10 30` in E's note, click the puzzle's number and press Ctrl+Z. The focus jumps to the Note field, and `10 3` is saved, which hints no longer read.

### For the owner to decide

- **A hint can open wholly off the screen, on a large phone held sideways.** On a touch screen of 915 by 412, open Guesthouse No. 1 and tap Hint. F is selected, but the hint starts 441 pixels down and the page doesn't scroll, so no words appear. README.md only puts a hint first under 896 pixels wide.
- **Two tabs that save in the same instant lose a change,** even on different puzzles, as README.md warns. A script that marked both at once lost a mark 8 times in 8, and none when they were 20 ms apart. A player is unlikely to meet it.

### What was tried, and held

- No. 2 to No. 9,999 of each building opened in the browser and gave a first hint. On a busy machine, the slowest took 1.1 seconds to open, and the slowest hint 0.14.
- A reader of its own checked the words of 4,162 hint steps, in 102 puzzles with random right marks and shortlists that have gaps. Each sum was true, each reason was already known, each "so" followed, and each conclusion was exactly what was left.
- 12,120 random clicks, keys, notes, hints and Start overs, in 101 games. Undo and Redo, from outside the text fields, matched a model. The Note field showed the saved note, and a reload gave the same dials.
- Double taps and clicks on "Pencil in" in mid-game, in four sizes of window, and held keys on the puzzle's number and the buildings.
- Caps Lock, notes from an input method, an emoji at a note's limit, and huge steps in a range.
- Blocked storage, the site in a subfolder, coming Back to a page after another tab's change, and another tab finishing the puzzle under an open hint.
- Screenshots in dark mode, in forced colors and on a phone held sideways.

No other browser was tried, nor a real phone, French keyboard or screen reader, nor killing the browser.
