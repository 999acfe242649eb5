# Reviews

## 9 January 2027, of commit d8e9fc0
One bug was found. Everything below was seen on the page from `stet build`, in Chromium.

### Bug: a double click on a button that goes away also makes a move
This happens with the result card's buttons and the timetable's. Each input is a double click or a double tap on the middle of the button, about 120 ms apart. A card had been up for over a second by then.

The right answer is that the button does its job and no more, so the lesson or room is at its start, with Moves at 0. The player never chose a hook, and couldn't see one there. README.md says that opening a lesson "begins afresh, with nothing to undo", and the page already keeps the press that ends a lesson from pressing the card.

| Window | Input | What the page did |
|-|-|-|
| 1366 by 650, mouse | Win Long Division by 1, 3, 1, 2, 3, 1, 5. Double-click "Next lesson". | Assembly opens already lost: the lamp is on hook 5, Moves is 1, and the card says "Caught!" |
| 844 by 390, touch | Win Easy 2. Double-tap "Next room". | Easy 3 opens already lost, with the lamp on hook 4. |
| 844 by 390, touch | From Registration, open the timetable, scroll until all of Drama shows, and double-tap it. | Drama opens already lost, with the lamp on hook 5. |
| 375 by 553, touch | Win Registration by 2, 1. Double-tap "Next lesson". | Passing Notes opens with Moves at 1, and "There’s no way to win from here." |
| 1920 by 950, mouse | The same, by double click. | Passing Notes opens with Moves at 1, and "Gus and Ms Owl swap shadows." |
| 390 by 664, touch | From Registration, open the timetable, and double-tap Three’s a Crowd. | It opens with the lamp on hook 1, and Moves at 1. |
| 844 by 390, touch | Lose Fire Drill by hook 5. Double-tap "Take that move back". | The lamp ends on hook 4, where it should be on 3, and Moves is 1. "Start over" ends on hook 1 in the same way, and "Play again" in Registration on hook 2. |

Of the week's 14 "Next lesson" buttons, it made a move at 4 in a window of 1920 by 950, at 7 in 1366 by 650, and at 11 in both 844 by 390 and 375 by 553. Undo takes the move back and no score is lost, but a player who doesn't notice plays on with a move that they didn't make.

### For the owner to decide
README.md names both of these, so they aren't counted as bugs.
- **Some moves that do nothing still count,** though the ticket makes them all free. In Medium 42, play hooks 3 and 4. The caption is "Gus, Hana and Elif are too crowded to swap.", and Moves goes from 1 to 2, with no word there on why. It happens in Assembly and 42 rooms, and in 35 of them as early as the second move. Par is always still in reach. This is the question at the top of README.md, which is still open.
- **A half-played game is lost without a warning** on a reload, or on choosing another lesson, and Undo can't bring it back. No par is over 11, so the loss is small.

### What was tried, and held
- A separate model in exact fractions, on all 15 lessons and 300 rooms. Every par is right, and the puzzles where a free move would beat par are the 43 that README.md gives. In that model, the hints' method never circles or changes its promise, from any position with up to par plus one on the count.
- Winning all 315 on the page by their hints, one into the next. Each took par, and after a reload the totals were 45, 300, 300 and 300 stars.
- Undo and Restart during a winning move, Undo past a Restart, Rewind over 5,000 free moves, keys while a dialog is open or after the focused button has gone, Enter held through a win, and a swipe that starts on a hook.
- Links that are repeated, encoded, miscased, padded or broken, a changed fragment, and Back. Today's homework in four time zones.
- Wins in two tabs at once, a save that's cut short, and storage that's full or refused. The page warns of the last two, and plays on.
- The real Web Audio output, which has a signal with the sound on and none with it off. Windows from 280 to 1920 wide, by mouse and by touch.

Not tried: any other browser, a real phone, a screen reader, and the finder.

## 9 January 2027, a second review, of commit bd0d122
This one looked where the review above didn't, and found two more bugs. Each input was tried on the built page, in Chromium. The code hasn't changed since that review, so its bug and its questions still stand.

### Bug: some homework rooms are the same puzzle with the furniture nudged
Open `?homework=medium-79` and `?homework=medium-99` side by side, and play hooks 2, 5, 2, 3, 5, 2, 4 in each.

They should be different puzzles. README.md says that no room repeats another, "even mirrored, with other pupils or from another hook", and that "none is another's puzzle with the furniture nudged".

They're one puzzle. The desks are in the same order and rows, with the truants and Ms Owl in the same places, and the lamp starts on hook 1. The captions tell the same escapes and swaps with other names, and both end "You took 7 moves, and par is 7." A separate model played the two in step through every position that can be reached. No move differs in its escapes, its swaps, the number of crowded shadows or its ending.

Four more pairs match in that way, as mirror images. Each route here won in par, and is its neighbor's with the hooks numbered from the other end.

| Room | Route | Its mirror image | Route |
|-|-|-|-|
| Easy 2 | 4, 1, 3 | Easy 31 | 1, 4, 2 |
| Medium 52 | 1, 2, 1, 5, 3, 4 | Medium 55 | 5, 4, 5, 1, 3, 2 |
| Hard 58 | 2, 1, 2, 5, 2, 3, 5, 2, 4 | Hard 70 | 4, 5, 4, 1, 4, 3, 1, 4, 2 |
| Hard 89 | 5, 2, 5, 2, 4, 1, 5, 1, 5, 3 | Hard 91 | 1, 4, 1, 4, 2, 5, 1, 5, 1, 3 |

In the model, two more pairs differ only in their crowds: Easy 71 and 89, and, mirrored, Hard 2 and 10. The test "no room is another's puzzle with the furniture nudged" lets all seven pairs through. Mending this needs a decision from the owner, which is the first one below.

### Bug: in a high-contrast theme, the sound button can't be seen while the sound is on
Turn on forced colors, as Windows' contrast themes do, and open the page at 1366 by 650. Here that was Chromium's emulation of `forced-colors: active`, both light and dark.

The button should show, as the two beside it do. README.md says that the three buttons at the top are "whole and in view".

Its place is blank, with every pixel the page's own color. It appears under the mouse, and once the sound is off, and goes again when the sound is back on. The sound starts on, so such a player hears it and sees no way to stop it.

### For the owner to decide
- **Should the repeated rooms be replaced?** README.md also says that the rooms must stay as they are, since people have links to them and scores in them. So either some rooms change, or the promise that none repeats does.
- **Do rooms with just the same solutions count as repeats too?** In the model, 48 rooms and 2 lessons fall into 20 groups, within which the very same sequences of hooks win and lose. The largest is Hard 85, 87, 88, 91 and 96, which 1, 4, 1, 4, 2, 5, 1, 5, 1, 3 wins in par. Easy 16 and 17 come one after the other, and both go 3, 2, 4. Teacher’s Pet, Easy 9 and Easy 47 all go 2, 4, 1. Counting mirror images makes 26 groups. Most of these differ in some escape or swap, so they aren't counted in the bug.
- **A swap's sign can cover a "Will slip out" sign.** Point at hook 2 at the start of Hard 47, or after hook 3 in Hard 81. Three shadows overlap, and only the swap shows. The caption is right, and no other room does this. README.md only promises that "Teacher out" is on top.
- **Windows under 360 by 360, which README.md doesn't test, lose things.** On a sideways phone at 844 by 340, the caption and the count of moves are below the screen's edge until the player scrolls. At 280 by 460, the result card's stars are cut off, and scrolling can't bring them back. That happens at 375 by 553 too, if the browser's type is set to 24 pixels.

### What was tried, and held
- The finder, run in full. It took 25 minutes, and printed rooms.txt byte for byte.
- Every rule of fairness and the table of sets, in a separate model with exact fractions. The lessons' notes were read against that model's moves.
- 2,135 random steps in homework rooms on the build from `stet release`: taps, keys, drags that land, miss or are called off, Undo and Restart. They were by mouse and by touch, with and without reduced motion. The lamp, Moves, the register, the captions and the drags' previews agreed with the model.
- Two fingers at once, a long press, turning the phone during one, a cancelled touch, and a press outside a dialog, over a hook.
- The number pad, Caps Lock, digits typed with Shift, held keys, and keys with Ctrl or Alt. A dialog opened during the winning move.
- Copy link with the real clipboard: allowed, denied, over plain HTTP, and from an address with extras.
- A win in a tab that was frozen, or brought back by Back, while another tab won something else. Both scores were kept.
- Three idle minutes and then 120 rooms in a row, which left the heap at 4 MB. With the processor slowed six times, moves and hints in Hard 100 took under 0.2 s.

Not tried: any other browser, a real phone, a real contrast theme, and a screen reader, though each button on the main screen has a name in the accessibility tree.
