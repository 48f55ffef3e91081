# The Shared Shower Pipes

This is a number puzzle on a web page, for people who like arithmetic. Water comes into a building through inlets, and each inlet runs cold (10°) or hot (70°). Each junction is the average of the pipes that come into it from above, where a wide pipe counts twice. From a few thermometers you work out every temperature in the building, and then the water comes on for the scalded and shivering bathers below.

## Running it

The page is written in Stet, and needs Node 22.15 or later to serve it. Run this in the project's folder, and open http://127.0.0.1:8080.

    stet run --watch

To put it on a host, run `stet release`, which writes the site to site/dist. Stet's pages are experimental, and this one has only been tried in Chromium.

## Your first moves

The page first opens Cottage No. 1. Its inlets are A to D, and it has thermometers on H and L. A doubled line here is a wide pipe, which the page marks "×2".

    A       B       C       D
    | \\  / | \\  / | \   / |
    |   E   |   F   |   G   |
    | /     | /     | /   \ |
    H       J       K       L
    20°                     55°

1. Start at the thermometer H, which is already selected. The panel shows its sum, `20 = (A + E) ÷ 2`, so A and E add up to 40. That's too little for A to be 70°, so A runs cold. Click A's dial, and then click "Cold 10°".
2. That leaves 30 for E. Click E and type `30`. The panel ticks `20 = (10 + 30) ÷ 2`. With a wrong number, it would say that H leaks, and you could type over it.
3. The panel also shows E's own sum, `30 = (2×10 + B) ÷ 3`, in which A's wide pipe counts twice. So B is 70°. Click B, and then click "Hot 70°".
4. If you're stuck, click Hint. It says "You can work out D". Click "Show me how" to see why D runs hot, and then click "Pencil in 70°".

The rest follow in the same way: G is 40°, C is 10°, F is 50°, J is 60° and K is 25°. When you've written the last of them, the water comes on.

## What's proved

`stet prove` proves the rules in this section, with two limits. The proofs don't rule out a panic or an endless search. And they cover what's worked out, but not how the page words, draws or saves it, or which click or key leads to it.

**Puzzles**

- **Every junction's temperature is a whole number that equals the weighted average of its feeds exactly.** A wide pipe counts twice, every inlet is 10° or 70°, and every thermometer tells the truth.
- **A thermometer is removed only if range and divisibility reasoning can still fill every junction,** and every inlet too. So you never have to guess. If you list what each dial could be, some one junction always lets you cross out more, until only the solution is left. `rules/deduction.stet` defines those two kinds of reasoning, apart from the solver.
- That reasoning never crosses out a true temperature, and a puzzle has just one solution.

**Your marks**

- The grid has each thermometer's reading, and your marks elsewhere. It's finished when it matches the solution, and only then.
- A junction leaks just when it and all its feeds are filled in, and it isn't their weighted average. So right numbers never leak.
- The code that rubs out a puzzle for Start over runs only after you've said yes. It's only tested that the button changes nothing before then, and that it clears the puzzle that the question named.

**Hints**

A shortlist is a note of the temperatures that a junction could have, such as "10 40 70". Any other note is a jotting.

- If any mark is wrong, a hint points at a wrong one. It never calls a right mark wrong.
- Once the marks are right, a hint points at the earliest shortlist that leaves out the true temperature, if there is one. It never calls a right shortlist wrong, and ignores a note under a mark. That a note's text is read as the rules below say is only tested.
- No step of a hint rules out the true temperature, and the number that a hint offers to pencil in is the true one. That the last step settles a number is checked on every call. That there's always a hint to give is only tested.
- No step brings back a temperature that your shortlist left out, and your shortlists never make a hint longer.
- A hint's "Note these down" button changes no mark and no jotting, writes nothing on an inlet, and removes no note. Each note that it writes says exactly what a step found, so it has the true temperature. It never adds a temperature to your shortlist. That it writes all that the steps so far have found, and nothing from later ones, is only tested.

**Turning the inlets of a finished building**

- A turn changes that inlet and no other, and leaves every junction a whole number that's exactly its average. Turning the last inlet back gives the solution.
- A turn is refused only if some junction wouldn't be a whole number. That the refusal names the right junction is only tested.
- The code that turns an inlet or puts the taps back never touches your saved marks, notes or solved puzzles. That the dials and the "Put the taps back" button do nothing more is only tested.

## What's only tested

To check everything, run `stet prove --thorough` and then `stet test --thorough --scripts`. The paths here are under site/src.

`stet test` checks these on a sample of each building, and `slow/every_puzzle.sh`, in the project's folder, checks them on all 39,996 puzzles. That takes about twenty minutes, so run it after a change to the generator, the solver or the hints.

- Every address gives a puzzle, and hints alone lead to its solution.
- A puzzle has no thermometer to spare at its building's depth of reasoning, and can't be solved with less depth. A model that shares no code with the solver checks this (`rules/by_hand.tests`).
- Each sum in a hint is its junction's own, each reason is already known, and each "so" follows from the reasons that are given for it. A reader checks this from the pipes, the grid and the words alone (`rules/reader.tests`). The script follows the hints from an empty grid, so hints for other grids are only sampled.
- With random shortlists and jottings, right and wrong, hints still lead to the solution. They come in the right order, start from exactly the shortlists, and cross out something new at each step. "Note these down" writes all that it should (`rules/note_taker.tests`). The script makes up one game's notes for each puzzle.
- From every setting of the inlets that gives whole numbers, each turn gives a model's water, or names its first fraction (`rules/water.tests`).

The detailed rules below are otherwise only tested on a few puzzles. Each subject has its file in `tests/`, and the first moves above are in `tests/first_moves.tests`. These are the wider checks, and their limits.

- The drawn pipes, dials and bathers match the puzzle, in at least two puzzles of each building. A pipe's width is read from its class and its "×2" collar, and one pipe of each width is measured on the screen.
- A model checks random keystrokes, and every number from 00 to 99 on each kind of dial. Enter is tried on each dial of a Cottage, with each set of modifiers.
- A model checks how random notes are read (`rules/note.tests`).
- Undo and Redo retrace random games. From a dial, a button or either field, their keys take one step or none, in Chromium. No test can reach the browser's menu.
- Each kind of hint, and each step forward or back, is brought on to the screen in six sizes of window. Each button of a hint or the finale leaves the focus on a button.
- Random clicks and keys on a finished building change nothing that's saved, leave the water on, and can be retraced.
- Random links and random damaged saves are opened, and a small save is cut at every place.
- The page and its panels fit eleven widths from 320 pixels, by touch and by mouse, in the fonts of the machine that runs the test. The layout is also checked on a phone and in a window of 820 by 600, and so is the space between letters and collars or notes.
- What a screen reader would hear is read from the page, but no real one has been tried.

## The rules in detail

### Puzzles and links

- There are four buildings, with 9,999 numbered puzzles in each. The hardest reasoning in a Cottage looks one junction deep, in a Guesthouse two, in a Hotel three and in a Tower four. A Cottage has few possible layouts, so Cottages may repeat: 5,881 of them differ.
- A bather shivers under 40° and is scalded over it. That's a true clue, but the solver and the hints never use it.
- The address, such as `?puzzle=hotel-12`, gives a friend the same puzzle, and capitals in the puzzle's name don't matter.
- A link whose `?puzzle` is empty or names no puzzle opens the one that you last visited. A notice then says "That link doesn't name a puzzle, so here's Cottage No. 1.", with that puzzle's name.
- Links and saved marks name a puzzle by its building and number, so a change to the generator or the solver can give them a different puzzle. To warn of a change, tests pin the first hundred puzzles of each building, and every word of the hints for the first 25 when there are no shortlists.

### Writing a temperature

- Pick a dial and type two digits, or use the keypad. An inlet has Cold and Hot buttons, and a click or Space on a selected inlet changes it too.
- The panel lists each sum that the selected dial is part of, and says if one leaks.
- Digits always go in pairs. A first digit that can't begin a temperature for that dial shows as any other does ("8_"), and the reason appears at once. The second digit ends the number, which is refused whole, writes nothing and has no effect on the next. The reason stays until you type again or move on, and Enter on the same dial is neither. A thermometer never shows what's typed.
- The page can't tell a stray digit from half a number, so a stray digit pairs with the next unless you take it back. Backspace, Erase, Escape, Enter and picking a dial each drop a half number.
- Enter on a dial never changes a mark or turns a tap, whatever is held with it. There and in the Note field, Shift makes no difference to Enter or Escape, since a French keyboard needs it for digits.

### Notes

An empty junction can hold a note of up to 200 characters, and the field keeps your own text. The note is a **shortlist** if each of its parts, between spaces or commas, is one of these:

- a temperature from 10 to 70, with or without "°"
- a range of them, lowest first: "25-40" or "25–40". Its ends may have "°", and may be the same.
- a range in steps from its low end: "10-70/3"
- "even" or "odd", in capitals or not.

Temperatures and ranges add to the list. "Even" and "odd" then filter it, and on their own they filter 10 to 70. Any other note is a **jotting**, which is never judged. So is one that leaves no temperature, or has just spaces or commas.

- A note under a mark counts for nothing. A shortlist is never a mark, so it can't leak or finish the grid, and only a hint tells whether it's right.
- Under the field, the page says what it read, or "Hints won't read this note." There and in a hint, more than five temperatures in even steps are given as a range, but a list with gaps is spelled out if it has 12 or fewer.
- A dial shows a shortlist as "10 40 70", "25–40" or "10 13 … 70", or else as its count, "6 left". A long jotting is cut to fit. A screen reader hears the whole jotting, or what the shortlist could be.

### Hints

- A hint looks for a wrong mark, then a shortlist that leaves out the true temperature, and then a shortlist of one. It takes the earliest letter of each kind. "Rub it out" removes the wrong mark or note, and a shortlist of one is offered at once to pencil in.
- Otherwise it first says where to look. Ask for more, and it explains the range or the divisibility a step at a time. It starts from exactly the temperatures on each shortlist, and each step crosses out something new.
- "Pencil in" writes only the mark. "Note these down" writes all that the steps up to this one have found into those junctions' notes, as one step of Undo, and closes the hint. It skips inlets and junctions that have a jotting, and isn't offered if it would write nothing.
- A change to a shortlist's temperatures closes an open hint. Editing a jotting, or writing the same temperatures another way, leaves it open.
- When a hint opens, changes its step or is asked for again, the page scrolls just far enough to show all of it. One that's taller than the window starts at the window's top.

### Undo and Start over

- Undo and Redo retrace each change, until another tab changes the same puzzle. They only ever give marks and notes that this puzzle had before.
- In the Note field, Ctrl+Z and Ctrl+Shift+Z do just what the buttons do. The browser's own Undo and Redo, as by Ctrl+Y or its menu, do nothing, except to the number in the Puzzle No. field while that has the focus.
- Start over asks first, and names the open puzzle. "Rub them out" clears that puzzle's marks and notes as one step of Undo. "Keep them" has the focus, and Escape means the same. It changes nothing, and leaves an open hint at its step.
- While the question is open the game's keys do nothing, and if another puzzle opens, it closes unanswered.
- "Play this one again" doesn't ask, since the puzzle stays counted as solved.

### Trying the taps

Once the water's on, one click, tap or Space on an inlet turns it from cold to hot, or from hot to cold. Several can be turned together. The dials and thermometers below show their new temperatures, the pipes take the new colors, and a screen reader hears each temperature that changed.

- Solving a puzzle doesn't change its temperatures, so at the end each shower gets a mixer, which stays set for its solved temperature. A bather whose water is warmer than that is scalded ("too hot"), one whose water is colder shivers ("too cold"), and the others sing. If the water is still on its way down, the first turn brings it to the showers at once.
- An inlet won't turn if that would leave a junction between two whole degrees, and the water stays as it was. The inlet shows a lock and the finale names the first such junction, until an inlet turns or the taps go back. This goes by how the other inlets stand, so turning one back can be refused too, but retracing your turns never is.
- So a junction never shows a fraction, and many turns are refused. In Tower No. 3, turning B would put R at 31⅔°. In the first 300 puzzles of each building, 5% of first turns are refused in a Cottage, 32% in a Guesthouse, 26% in a Hotel and 52% in a Tower. In 8 of those 1,200 puzzles, no inlet turns at all.
- The finale invites you to try an inlet, or says that none will turn. While any is turned, it doesn't say that everyone is singing, and offers "Put the taps back", which restores the solved temperatures. The taps also go back on a reload, when another puzzle opens, and whenever the grid stops being finished.
- A turn isn't saved, isn't a step of Undo, and never turns the water off. With every inlet back as it was solved, the building is exactly as you finished it.
- On a finished board, Enter, digits, C, H and Backspace change nothing.

### What's saved

The browser keeps each puzzle's marks and notes, the solved puzzles and the last visit to each building, under `shower-pipes`.

- A tab that has missed another's save doesn't write over it. But two tabs that save in the same instant may lose one change, and a browser that's killed may lose its last minute.
- When one puzzle's marks or notes can't be read, only that puzzle opens empty, and all the rest is kept. Damage among the solved puzzles or the visits likewise costs just those entries. If nothing can be made of the save, as when it's no longer JSON, the game starts empty. Either way, a copy of the damaged save is set aside under `shower-pipes.unread`, or `shower-pipes.unread.2` if that's taken.
- A field that the page doesn't know, such as a misspelled `marks`, is skipped, and the rest of the save is read. The last save that lost such a field is kept whole under `shower-pipes.replaced`, if there's room.
- If the page meets any of this damage as it opens, a notice says "Some of your saved games couldn't be read." A changed digit or puzzle name that still makes a sound save goes unnoticed.
- A tab that was open before the damage loses nothing that it had read. At its next change it takes in what can be read, and fills in the rest from what it remembers.

### The focus

- Tab reaches the board, and the arrows move about it. A finished board shows no selection, but rings the dial that has the focus.
- The selected dial gets the focus after "Next puzzle", "Play this one again" and "Rub them out", when you dismiss a notice, and when an Undo or Redo in the Note field takes that field away.
- After "Note these down" the focus is on Hint, and after "Put the taps back" it's on "Next puzzle". When "Previous step" goes, at a hint's first step, the focus moves to "Next step".

### The layout

- From 320 pixels wide, by touch or mouse, the page never scrolls sideways, and each button stays inside its panel. Where Undo, Redo, Start over and Hint won't fit beside the dial's name, they go under it at their full size.
- In a window that's wider than it's tall, the panels are beside the board from 768 pixels wide, and otherwise from 896. Under 896, an open hint comes before the keypad.
- A dial's letter keeps clear of its note. On a phone, a junction's letter is on top of its dial, and an inlet's is at its left, clear of its supplies.
- A notice is above the board, covers nothing, and is an alert to a screen reader. It goes when another puzzle opens, or when you dismiss it.

## The code

| In site/src | What it has |
|-|-|
| `rules/plumbing`, `puzzle`, `sheet` | The law of the pipes, a puzzle that can't break it, and the player's marks and notes |
| `rules/span`, `equation`, `solver` | Reasoning by range and divisibility |
| `rules/deduction`, `divisibility`, `proofs/` | What that reasoning lets a player cross out, and lemmas, for the proofs alone |
| `rules/building`, `plumber`, `generator` | Seeded puzzles |
| `rules/shortlist`, `note` | The temperatures that a node could still have, and how a note spells them |
| `rules/hint`, `explain`, `sums` | Short chains of reasoning, and the words for them, for shortlists and for sums |
| `rules/water` | What the water does when an inlet is turned |
| `rules/cursor` | Where an arrow key leads |
| `rules/progress` | What's saved, and what can be salvaged when it's damaged |
| `rules/*.tests` | The rules' tests, and the models that they're held against, which must share no code with them |
| `app` | The page's frame |
| `navigation`, `game` | Which puzzle is open, with the address bar, and how its grid stands |
| `edits` | Undo, Redo and `change`, which is the one way to write a mark or a note |
| `save` | The browser's storage, and damage to it |
| `selection`, `typing` | The selected dial, and writing on it |
| `coach`, `taps`, `start_over`, `notices` | The open hint, the turned inlets, clearing a sheet, and the notices |
| `keys`, `focus` | What the keys do, and the elements that get the focus or are scrolled to |
| `views/` | The drawing and the panels, with their style sheets |
| `tests/`, `app.tests` | The page's tests by subject, with their shared steps in `tests/helpers/`, and those of the tips and of random play |

The page uses Stet's look, icons, tabs, dialog, tooltips, shortcuts and extra/undo. It leaves out toasts, since a refused number is best explained beside the keypad and a refused turn in the finale, and a notice that stays would cover a phone's keypad or hint. It also leaves out extra/zoomable, since the board fits a phone, and its double-click and arrow keys would clash with the grid's. The digits, the arrows, Backspace and Escape are handled by hand, since they're typing and not commands.
