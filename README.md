# The Shared Shower Pipes

A number-placing puzzle on a web page. Each inlet runs cold (10°) or hot (70°), and each junction is the average of the pipes that come into it from above, where a wide pipe counts twice. From a few thermometers you work out every temperature in the building, and then the water comes on for the scalded and shivering bathers below.

It's written in Stet. Stet's pages are experimental, and this one has only been tried in Chromium.

    stet run --watch    # serves it at http://127.0.0.1:8080, and needs Node 22.15 or later
    stet release        # writes the site to site/dist

## How to play

- Pick a dial and type two digits, or use the keypad. An inlet has Cold and Hot buttons. An empty junction can hold a note. A click or Space on a selected inlet turns it, and Enter leaves it as it is.
- **Enter on a dial never changes a mark or turns a tap,** whatever is held with it. There and in the Note field, Shift makes no difference to Enter or Escape, since a French keyboard needs it for digits.
- Digits always go in pairs. A first digit that can't begin a temperature for that dial shows as any other does ("8_"), and the reason appears at once. The second digit ends the number, which is refused whole and writes nothing. The reason stays until you type again or move on, and Enter on the same dial is neither. A thermometer never shows what's typed.
- The page can't tell a stray digit from half a number, so a stray digit pairs with the next unless you take it back. Backspace, Erase, Escape, Enter and picking a dial each drop a half number.
- The panel lists each sum that the selected dial is part of. A junction leaks when its numbers don't add up.
- **Hint** first says where to look. Ask for more, and it explains the range or the divisibility a step at a time. If one of your marks or shortlists is wrong, it points at that instead.
- **A hint that you've just asked for is on the screen.** When it opens, changes its step or is asked for again, the page scrolls just far enough to show all of it. One that's taller than the window starts at the window's top.
- When "Previous step" goes, at a hint's first step, the focus moves to "Next step". After "Next puzzle" or "Play this one again", it's on the selected dial.
- **Undo and Redo** only ever give marks and notes that this puzzle had before. In the Note field, Ctrl+Z and Ctrl+Shift+Z do just what the buttons do, and if that takes the field away, the selected dial gets the focus. The browser's own Undo and Redo, as by Ctrl+Y or its menu, do nothing, except to the number in the Puzzle No. field while that has the focus.
- **Start over** asks first, and names the open puzzle. "Keep them" has the focus, and Escape means the same. It changes nothing, and leaves an open hint at its step. "Rub them out" clears that puzzle's marks and notes as one step of Undo, and leaves the focus on the selected dial. While the question is open the game's keys do nothing, and if another puzzle opens, it closes unanswered.
- "Play this one again" doesn't ask, since the puzzle stays counted as solved.
- There are four buildings, with 9,999 numbered puzzles in each. The hardest reasoning in a Cottage looks one junction deep, in a Guesthouse two, in a Hotel three and in a Tower four. A Cottage has few possible layouts, so Cottages may repeat: 5,881 of them differ.
- The address, such as `?puzzle=hotel-12`, gives a friend the same puzzle, and capitals in the puzzle's name don't matter. Your marks are saved in the browser.
- A link whose `?puzzle` is empty or names no puzzle opens the one that you last visited, and a notice says "That link doesn't name a puzzle, so here's Cottage No. 1.", with that puzzle's name.
- A notice is above the board, covers nothing, and is an alert to a screen reader. It goes when another puzzle opens, or when you dismiss it, which leaves the focus on the selected dial.

## Notes and shortlists

A note has up to 200 characters, and the field keeps your own text. It's a **shortlist** if each of its parts, between spaces or commas, is one of these:

- a temperature from 10 to 70, with or without "°"
- a range of them, lowest first: "25-40" or "25–40". Its ends may have "°", and may be the same.
- a range in steps from its low end: "10-70/3"
- "even" or "odd", in capitals or not.

Temperatures and ranges add to the list. "Even" and "odd" then filter it, and on their own they filter 10 to 70. Any other note, or one that leaves no temperature, is a **jotting**, which is never judged. So is a note of just spaces or commas. A note under a mark counts for nothing.

- Under the field, the page says what it read, or "Hints won't read this note." More than five in even steps are given as a range, as they are in a hint, but a list with gaps is spelled out if it has 12 or fewer.
- A dial shows a shortlist as "10 40 70", "25–40" or "10 13 … 70", or else as its count, "6 left". A long jotting is cut to fit. The dial's letter keeps clear of either, on a phone too. A screen reader hears the whole jotting, or what the shortlist could be.
- A shortlist is never a mark, so it can't leak or finish the grid. Only a hint tells whether it's right.
- **Hints read them.** A hint looks for a wrong mark, then a shortlist that leaves out the true temperature, and then a shortlist of one, which it offers at once to pencil in. It takes the earliest letter of each kind. "Rub it out" removes a wrong note.
- Otherwise its chain starts from exactly the temperatures on each shortlist. Each step crosses out something new, and none brings anything back. It never has more steps than it would without the notes.
- A change to a shortlist's temperatures closes an open hint. Editing a jotting, or writing the same temperatures another way, leaves it open.
- **Hints write them.** "Note these down" writes all that the steps up to this one have found into those junctions' notes, as one step of Undo. It closes the hint, and leaves the focus on Hint. It skips inlets and junctions that have a jotting, and isn't offered if it would write nothing. "Pencil in" writes only the mark.

## Trying the taps

Once the water's on, one click, tap or Space on an inlet turns it from cold to hot, or from hot to cold. Several can be turned together. The dials and thermometers below show their new temperatures, the pipes take the new colors, and a screen reader hears each temperature that changed.

- **An inlet won't turn if that would leave a junction between two whole degrees.** The water stays as it was. The inlet shows a lock and the finale names the first such junction, until an inlet turns or the taps go back. This goes by how the other inlets stand, so turning one back can be refused too, but retracing your turns never is.
- So a junction never shows a fraction, and many turns are refused. In Tower No. 3, turning B would put R at 31⅔°. In the first 300 puzzles of each building, 5% of first turns are refused in a Cottage, 32% in a Guesthouse, 26% in a Hotel and 52% in a Tower. In 8 of those 1,200 puzzles, no inlet turns at all.
- Each shower's mixer stays set for its solved temperature. A bather whose water is warmer is scalded ("too hot"), one whose water is colder shivers ("too cold"), and the others sing. If the water is still on its way down, the first turn brings it to the showers at once.
- Tab reaches the board, and the arrows move about it. A finished board shows no selection, but rings the dial that has the keyboard's focus. Enter, digits, C, H and Backspace change nothing.
- The finale invites you to try an inlet, or says that none will turn. While any is turned, it doesn't say that everyone is singing, and offers "Put the taps back". That restores the solved temperatures, and leaves the focus on "Next puzzle".
- A turn isn't saved, and isn't a step of Undo. The taps go back on a reload, when another puzzle opens, and whenever the grid stops being finished.
- Trying the taps never changes your marks, your notes or which puzzles you've solved, and never turns the water off. With every inlet back as it was solved, the building is exactly as you finished it.

## What's saved

The browser keeps each puzzle's marks and notes, the solved puzzles and the last visit to each building, under `shower-pipes`.

- When one puzzle's marks or notes can't be read, only that puzzle opens empty, and all the rest is kept. Damage among the solved puzzles or the visits likewise costs just those entries.
- If nothing can be made of the save, as when it's no longer JSON, the game starts empty.
- Either way, a copy of the damaged save is set aside under `shower-pipes.unread`, or `shower-pipes.unread.2` if that's taken.
- If any of the save can't be read as the page opens, a notice says "Some of your saved games couldn't be read." So it does for a field that the page doesn't know, such as a misspelled `marks`, which is skipped. A changed digit or puzzle name that still makes a sound save goes unnoticed.
- A tab that was open before the damage loses nothing that it had read. At its next change it takes in what can be read, and fills in the rest from what it remembers.
- A browser that's killed may lose its last minute, and two tabs that save in the same instant may lose one change.

## The rules that it keeps

These are proved by `stet prove`, with two limits. The proofs don't rule out a panic or an endless search. And they cover what's worked out, but not how the page words, draws or saves it, or which click or key leads to it.

**Puzzles**

- **Every junction's temperature is a whole number that equals the weighted average of its feeds exactly.** A wide pipe counts twice, every inlet is 10° or 70°, and every thermometer tells the truth.
- **A thermometer is removed only if range and divisibility reasoning can still fill every junction,** and every inlet too. So you never have to guess. If you list what each dial could be, some one junction always lets you cross out more, until only the solution is left. `deduction.stet` defines those two kinds of reasoning, apart from the solver.
- That reasoning never crosses out a true temperature, and a puzzle has just one solution.

**Your marks**

- The grid has each thermometer's reading, and your marks elsewhere. It's finished when it matches the solution, and only then.
- A junction leaks just when it and all its feeds are filled in, and it isn't their weighted average. So right numbers never leak.

**Hints**

- If any mark is wrong, a hint points at a wrong one. It never calls a right mark wrong.
- Once the marks are right, a hint points at the earliest shortlist that leaves out the true temperature, if there is one. It never calls a right shortlist wrong, and ignores a note under a mark. That a note's text is read as the rules above say is only tested.
- No step of a hint rules out the true temperature, and the number that a hint offers to pencil in is the true one. That the last step settles a number is checked on every call. That there's always a hint to give is only tested.
- No step brings back a temperature that your shortlist left out, and your shortlists never make a hint longer.
- "Note these down" changes no mark and no jotting, writes nothing on an inlet, and removes no note. Each note that it writes says exactly what a step found, so it has the true temperature. It never adds a temperature to your shortlist. That it writes all that the steps so far have found, and nothing from later ones, is only tested.

**The taps**

- A turn changes that inlet and no other, and leaves every junction a whole number that's exactly its average. Turning the last inlet back gives the solution.
- A turn is refused only if some junction wouldn't be a whole number. That the refusal names the right junction is only tested.
- The code that turns an inlet or puts the taps back never touches your saved marks, notes or solved puzzles. That the dials and the "Put the taps back" button do nothing more is only tested.

**Start over**

- The code that rubs out a puzzle for Start over runs only after you've said yes. It's only tested that the button changes nothing before then, and that it clears the puzzle that the question named.

These are only tested, on a sample of each building by `stet test`, and on all 39,996 puzzles by `slow/every_puzzle.sh`. That takes about twenty minutes, so run it after a change to the generator, the solver or the hints.

- Every address gives a puzzle, and hints alone lead to its solution.
- A puzzle has no thermometer to spare at its building's depth of reasoning, and can't be solved with less depth. A model that shares no code with the solver checks this (`by_hand.tests`).
- Each sum in a hint is its junction's own, each reason is already known, and each "so" follows from the reasons that are given for it. A reader checks this from the pipes, the grid and the words alone (`reader.tests`). The script follows the hints from an empty grid, so hints for other grids are only sampled.
- With drawn shortlists and jottings, right and wrong, hints still lead to the solution. They come in the right order, start from exactly the shortlists, and cross out something new at each step. "Note these down" writes all that it should (`note_taker.tests`). The script draws one game's notes for each puzzle.
- From every setting of the inlets that gives whole numbers, each turn gives a model's water, or names its first fraction (`water.tests`).

These are only tested, on a few puzzles.

- The drawn pipes, dials and bathers match the puzzle, in at least two puzzles of each building. A pipe's width is read from its class and its "×2" collar, and one pipe of each width is measured on the screen.
- With no shortlists, the hints for the first 25 puzzles of each building are word for word what they were before hints read notes.
- A note is read as a model says, on drawn notes (`note.tests`), and the dial, the field and a screen reader's label show that reading (`shortlists.tests`).
- The page shows the sums, leaks and hints that were worked out, and a finished grid turns the water on.
- The dials, pipes, bathers, finale and a screen reader's news follow the taps, which go back when they should (`taps.tests`). Drawn clicks and keys change nothing that's saved, leave the water on, and can be retraced to the finished building (`trying_taps.tests`).
- Undo and Redo retrace each change, until another tab changes the same puzzle. A tab that has missed another's save doesn't write over it (`keeping.tests`).
- From a dial, a button or either field, an Undo or Redo key takes one step through the puzzle's sheets or none, in drawn games in Chromium (`undoing.tests`). No test can reach the browser's menu.
- Enter changes no mark and turns no tap, on each dial of a Cottage with each set of modifiers (`entering.tests`).
- A refused number writes nothing, and has no effect on the next. A model checks drawn keystrokes, and every number from 00 to 99 on each kind of dial (`refusing.tests`).
- Damage to one puzzle's saved marks costs no other puzzle anything, on drawn saves (`damage.tests`).
- A drawn link opens its puzzle or says that it didn't, and a small save that's cut anywhere gets its notice (`noticing.tests`). No real screen reader has been tried.
- Start over's question names its puzzle, keeps the keys from the game, and closes when another puzzle opens (`starting_over.tests`).
- Each kind of hint, and each step forward or back, is on the screen with no more scrolling than it needs, in six sizes of window (`seeing_hints.tests`).
- The page and its panels fit eleven widths from 320 pixels, by touch and by mouse, in the fonts of the machine that runs the test (`fitting.tests`).
- Each button of a hint or the finale leaves the focus on a button (`focus.tests`).
- Typing, the focus, notes, saving, links, the layout on a phone and in a window of 820 by 600, and the space between letters and collars or notes.

To check it all, run `stet prove --thorough` and `stet test --thorough --scripts`.

## What was decided where the brief is silent

- A bather shivers under 40° and is scalded over it. That's a true clue, but the solver and the hints never use it.
- Solving a puzzle doesn't change its temperatures, so at the end each shower gets a mixer of its own, which is why the bathers cheer up.
- On a phone, a junction's letter is on top of its dial, and an inlet's is at its left, clear of its supplies.
- From 320 pixels wide, by touch or mouse, the page never scrolls sideways, and each button stays inside its panel. Where Undo, Redo, Start over and Hint won't fit beside the dial's name, they go under it at their full size.
- In a window that's wider than it's tall, the panels are beside the board from 768 pixels wide, and otherwise from 896. Under 896, an open hint comes before the keypad.
- Links and saved marks name a puzzle by its building and number. A change to the generator or the solver can give those a different puzzle, and a test pins the first hundred of each building to warn of that.

## The code

| In site/src | What it has |
|-|-|
| `rules/plumbing`, `puzzle`, `sheet` | The law of the pipes, a puzzle that can't break it, and the player's marks and notes |
| `rules/deduction` | What range and divisibility let a player cross out, for the proofs alone |
| `rules/span`, `equation`, `solver` | Reasoning by range and divisibility |
| `rules/building`, `plumber`, `generator` | Seeded puzzles |
| `rules/shortlist`, `note` | The temperatures that a node could still have, and how a note spells them |
| `rules/hint`, `explain`, `sums` | Short chains of reasoning, and their words |
| `rules/water` | What the water does when an inlet is turned |
| `rules/progress` | What's saved, and what can be salvaged when it's damaged |
| `game`, `coach`, `taps`, `keys` | The page's state |
| `views/` | The drawing and the panels, each with its own style sheet |

The page uses Stet's look, icons, tabs, dialog, tooltips, shortcuts and extra/undo. It leaves out toasts, since a refused number is best explained beside the keypad and a refused turn in the finale, and a notice that stays would cover a phone's keypad or hint. It also leaves out extra/zoomable, since the board fits a phone, and its double-click and arrow keys would clash with the grid's. The digits, the arrows, Backspace and Escape are handled by hand, since they're typing and not commands.
