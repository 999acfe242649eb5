# Reviews

## 9 January 2027, of commit d8e9fc0
One bug was found. Everything below was seen on the page from `stet build`, in Chromium.

### Bug: a double click on a button that goes away also makes a move
This happens with the result card's buttons and the timetable's. Each input is a double click or a double tap on the middle of the button, about 120 ms apart. A card had been up for over a second by then.

The right answer is that the button does its job and no more, so the lesson or room is at its start, with Moves at 0. The player never chose a hook, and couldn't see one there. README.md says that opening a lesson "begins afresh, with nothing to undo", and the page already keeps the press that ends a lesson from pressing the card.

| Window | Input | What the page did |
|-|-|-|
| 1366 by 650, mouse | Win Long Division by 1, 3, 1, 2, 3, 1, 5. Double-click "Next lesson". | Assembly opens already lost: the lamp is on hook 5, Moves is 1, and the card says "Caught!" |
| 844 by 390, touch | Win Easy 2. Double-tap "Next room". | Easy 3 opens already lost, with the lamp on hook 4. |
| 844 by 390, touch | From Registration, open the timetable, scroll until all of Drama shows, and double-tap it. | Drama opens already lost, with the lamp on hook 5. |
| 375 by 553, touch | Win Registration by 2, 1. Double-tap "Next lesson". | Passing Notes opens with Moves at 1, and "There’s no way to win from here." |
| 1920 by 950, mouse | The same, by double click. | Passing Notes opens with Moves at 1, and "Gus and Ms Owl swap shadows." |
| 390 by 664, touch | From Registration, open the timetable, and double-tap Three’s a Crowd. | It opens with the lamp on hook 1, and Moves at 1. |
| 844 by 390, touch | Lose Fire Drill by hook 5. Double-tap "Take that move back". | The lamp ends on hook 4, where it should be on 3, and Moves is 1. "Start over" ends on hook 1 in the same way, and "Play again" in Registration on hook 2. |

Of the week's 14 "Next lesson" buttons, it made a move at 4 in a window of 1920 by 950, at 7 in 1366 by 650, and at 11 in both 844 by 390 and 375 by 553. Undo takes the move back and no score is lost, but a player who doesn't notice plays on with a move that they didn't make.

### For the owner to decide
README.md names both of these, so they aren't counted as bugs.
- **Some moves that do nothing still count,** though the ticket makes them all free. In Medium 42, play hooks 3 and 4. The caption is "Gus, Hana and Elif are too crowded to swap.", and Moves goes from 1 to 2, with no word there on why. It happens in Assembly and 42 rooms, and in 35 of them as early as the second move. Par is always still in reach. This is the question at the top of README.md, which is still open.
- **A half-played game is lost without a warning** on a reload, or on choosing another lesson, and Undo can't bring it back. No par is over 11, so the loss is small.

### What was tried, and held
- A separate model in exact fractions, on all 15 lessons and 300 rooms. Every par is right, and the puzzles where a free move would beat par are the 43 that README.md gives. In that model, the hints' method never circles or changes its promise, from any position with up to par plus one on the count.
- Winning all 315 on the page by their hints, one into the next. Each took par, and after a reload the totals were 45, 300, 300 and 300 stars.
- Undo and Restart during a winning move, Undo past a Restart, Rewind over 5,000 free moves, keys while a dialog is open or after the focused button has gone, Enter held through a win, and a swipe that starts on a hook.
- Links that are repeated, encoded, miscased, padded or broken, a changed fragment, and Back. Today's homework in four time zones.
- Wins in two tabs at once, a save that's cut short, and storage that's full or refused. The page warns of the last two, and plays on.
- The real Web Audio output, which has a signal with the sound on and none with it off. Windows from 280 to 1920 wide, by mouse and by touch.

Not tried: any other browser, a real phone, a screen reader, and the finder.
