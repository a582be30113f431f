# Notes

## Open questions
None.

## Rules that always hold
1. No lineup that I've approved is over the limit, counted exactly in half points, even after I change the limit or a player's class.
2. Every shift has four different players from my squad.
3. Once I have four players, their minutes add up to four times the game's length.
4. A substitution that I'm offered fits the limit, and makes the move that I asked for.
5. A fallback fits the limit, leaves out the player I've lost and anyone who's out, and changes as few players as that allows. It says that there's none only when there's none.
6. If I make the changes that an offer or the card names, I get the lineup that it means.
7. No lineup is approved unless I approved it.
8. My saved plan is never lost or overwritten by mistake.
9. Nobody is in an approved lineup, an offered lineup or a fallback for a shift that they're out for, whatever I change later.
10. Marking a player out changes no lineup or approval outside their absence, and approves nothing.
11. Moving a shift changes nobody's minutes, and no two players' time together.
12. When a shift is moved, every shift but it and the neighbor that it trades with keeps its times, its four and its approval.
13. A window that has met someone else's work in my file never writes over that file afterwards.
14. When I quit after changing my plan, it's either in the file or printed.
15. If mending leaves a player on court while out, no lineup within the limit is available at any second of that shift.

## Other rules
- The limit is the one total that I enter, whoever is on court. For a player with an allowance I enter their class less that allowance, which is why a class may be 0.
- A draft may be over the limit, and is marked wherever it's shown.
- All times are on the game clock, so breaks don't count as rest.
- With fewer than four players there are no shifts, so minutes total 0:00, and the card says why.
- A new plan has a limit of 8.0 and lasts 32 minutes. It has no shifts until the fourth player is added, and then those four are drafted for four equal quarters.
- Shirts run from 0 to 99 and can't be shared. A class or a limit is from 0 to 99.5, and a value between half points is refused, never rounded. A game is 1 to 999 whole minutes, and a shift is at least a second.
- A name can't hold control characters or marks for the direction of text.
- Players are listed in the order that they were added. One who's in a shift can't be removed.
- Changing a shift's lineup makes it a draft. Changing its time or splitting it doesn't. An approval that was withdrawn doesn't come back when the limit goes up again.
- A swap changes only the cursor's shift. A copied lineup is forgotten when a player is added or removed.
- A shift trades time with the next one, or with the one before if it's the last. A removed shift's time goes to the one before, or to the next if it's the first.
- A longer game stretches the last shift. A shorter one drops the shifts that no longer start in time without asking, and says so.
- Offers list singles before pairs, and then the most points first.
- Of the fallbacks that change the fewest players, the one with the most points wins, then the four with the fewest planned minutes, and then the order of the squad. A fallback covers that one shift, and treats everyone who isn't out for it as available.
- The card includes shifts that aren't approved, marked OVER THE LIMIT, or else PLAYER OUT if they hold someone who's out, or else DRAFT.
- Where a line is too wide, names are cut or left out before any shirt is. A fallback under the board wraps if its shirts alone don't fit. On a terminal of 36 columns or more, an offer shows both shirts of a pair. A number that's cut short ends in an ellipsis. The offers scroll to keep the selected one in sight, down to 6 rows. "On court with" doesn't scroll, so in a large squad it leaves out those who share the least time.
- On the card's screen, a line that's too wide goes on below, indented. A shirt and its name stay on one row, unless they're too wide for a row of their own.
- Where the title bar is too wide, the program's name is dropped first.
- A tiny terminal keeps the fallbacks whole, so under 11 rows (more, where lines wrap) the board shows no players, though its keys still work.
- "Max run" is a player's longest unbroken time on court. "Min rest" is their shortest break between two such runs.
- Undo goes back as far as the start of this run of the program.
- A file that isn't a valid plan is left alone, and so is one that someone else has changed since it was opened. A window that has found other contents there never saves again, whatever the file holds later.
- While the plan can't be saved, the screen says so, even if the change is undone. Any other failure, a missing file included, is tried again every 2 seconds. If it still can't be saved at the end, the plan is printed and the exit code is 1.
- A new plan's file may be private to the account that made it.
- There's no second file or backup: a plan that can't be saved is only printed, and a file that was deleted while the board was open isn't made again.
- The file is looked at when there's a change to save, and again at the end of a run that changed the plan, even if that was undone. If it's gone by then or holds anything else, it's left so, and the plan counts as one that can't be saved. That goes for Ctrl-C and a signal to stop as well, exit code included. A run that changed nothing ends quietly.

### Moving a shift
- A shift trades places with the one before or after it. Each takes its four, its length and its approval with it, and together they fill the same part of the game. Shifts are never joined.
- The cursor follows the shift and stays on its player. A held player is put down, and a copied lineup stays copied. A message gives the shift's new times.
- Moving the first shift earlier, or the last one later, changes nothing, not even who's held. A message says why.
- One undo takes a move back, with the cursor on the shift's old place. Trading two shifts that are alike in every way moves the cursor, but leaves nothing to undo.
- Absences don't move with a shift. A move into one is still made, so that a shift can pass through it. If either of the two now holds someone who's out, it keeps its four and loses its approval, and the message names it. Undo brings that approval back, but moving the shift back doesn't.

### Absences
- A player has one absence at most. It starts before the game ends. Its return, if it has one, is after its start and no later than the game's end. With none, it lasts for the rest of the game.
- A player is out for a shift if it shares at least a second with their absence. Minutes and rest follow the lineups all the same.
- The form opens with the player's absence, or else with the start of the cursor's shift. Emptying "Out from" clears the absence, whatever "Back at" holds, and changes no shift. Nor does shortening an absence put the player back in any shift.
- Submitting an absence mends the plan, and one undo takes it all back. A message counts the shifts that were mended, and names any that weren't.
  1. A shift that has the player on court is split where the absence starts or ends inside it. Parts outside the absence keep their lineup and approval.
  2. If one inside it has no fallback, it's split everywhere that another player's absence starts or ends inside it, provided that at least one part then has a fallback. From here on, and in the message, the parts are shifts of their own.
  3. Each shift that has them on court while out takes its fallback for losing them, and is a draft. The earliest goes first, and ties go by the minutes as mended so far.
  4. A shift with no fallback keeps its four, and loses its approval.
- Offers and fallbacks take off anyone who's out but still on court.
- A swap, even as a draft, or a paste that brings on someone who's out is refused, naming them. One that only leaves them on court is made. Approving a shift that holds one is refused, naming them.
- Absences stay at their game times. If timing or removing a shift, or a new game length, leaves someone on court while out, that shift keeps its four and loses its approval. A message names each shift whose time changed and that holds such a player. Submitting the absence again mends it.
- A shorter game drops the absences that no longer start in time, and says so. A return past its end becomes the rest of the game. Removing a player removes their absence.
- The board shows who's out for each shift, and marks the shifts that hold one, without relying on color. Under "Shifts approved", the card has a line for each absence, in the order of the squad.
- Absences are saved. A file with an impossible absence, or with an approved shift that holds someone who's out, isn't a valid plan.
