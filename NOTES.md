# Notes

## Rules that always hold
1. No lineup that I've approved is over the limit, counted exactly in half points, even after I change the limit or a player's class.
2. No lineup is approved unless I approved it.
3. Every shift has four different players from my squad. Once I have four players, their minutes add up to four times the game's length.
4. A substitution that I'm offered fits the limit, and makes the move that I asked for.
5. A fallback fits the limit, leaves out the player I've lost, and changes as few players as that allows. It says that there's none only when there's none.
6. If I make the changes that an offer or the card names, I get the lineup that it means.
7. Nobody is in an approved lineup, an offered lineup or a fallback for a shift that they're out for, whatever I change later.
8. Marking a player out changes no lineup or approval outside their absence, and approves nothing. If it leaves them on court while out, no lineup within the limit is available at any second of that shift.
9. Moving a shift changes nobody's minutes, and no two players' time together. Every shift but the two that trade places keeps its times, its four and its approval.
10. My saved plan is never lost or overwritten by mistake. A window that has met someone else's work in my file never writes over that file afterwards, and when I quit after changing my plan, it's either in the file or printed.

## Other rules

### The squad and the game
- Shirts run from 0 to 99 and can't be shared. A name can't hold control characters or marks for the direction of text.
- A class or a limit is from 0 to 99.5, and a value between half points is refused, never rounded. The limit is one total, whoever is on court. For a player with an allowance I enter their class less that allowance, which is why a class may be 0.
- A game is 1 to 999 whole minutes, and a shift is at least a second. All times are on the game clock, so breaks don't count as rest.
- A new plan has a limit of 8.0 and lasts 32 minutes. With fewer than four players it has no shifts, so minutes total 0:00, and the card says why. When the fourth is added, those four are drafted for four equal quarters.
- Players are listed in the order that they were added. One who's in a shift can't be removed. Removing one removes their absence.
- A longer game stretches the last shift. A shorter one drops the shifts and absences that no longer start in time, and says so. A return past its end becomes the rest of the game.
- Undo goes back as far as the start of this run of the program.

### Lineups
- Changing a shift's lineup makes it a draft, and changing its time or splitting it doesn't. A new limit or class withdraws just the approvals that it puts over. Only undo brings back an approval that was withdrawn.
- A swap changes only the cursor's shift. A copied lineup is forgotten when a player is added or removed.
- A swap, even as a draft, or a paste that brings on someone who's out is refused, naming them. One that only leaves them on court is made. Approving a shift that holds one is refused, naming them.
- Offers list singles before pairs, and then the most points first.
- Of the fallbacks that change the fewest players, the one with the most points wins, then the four with the fewest planned minutes, and then the order of the squad. A fallback covers that one shift, and treats everyone who isn't out for it as available.

### Shifts' times
- Splitting a shift halves it, and the first half gets any odd second. A shift that I time trades time with the next one, or with the one before if it's the last. A removed shift's time goes to the one before, or to the next if it's the first.
- A moved shift trades places with its neighbor, and a message gives its new times. The cursor follows it and stays on its player, a held player is put down, and a copied lineup stays copied. One undo takes it back, with the cursor on the shift's old place. Trading two shifts that are alike in every way leaves nothing to undo. A move past either end of the game changes nothing, not even who's held, and a message says why.
- A change of times is made even if it leaves someone on court while out, so that a shift can pass through an absence. That goes for timing, removing or moving a shift, and for a new game length. A message names each shift that was retimed or moved and holds such a player. It keeps its four, as a draft, until I change it or submit the absence again.

### Absences
- A player has one absence at most. It starts before the game ends. Its return, if it has one, is after its start and no later than the game's end.
- A player is out for a shift if it shares at least a second with their absence. Minutes and rest are counted from the lineups, whoever is out.
- The form opens with the player's absence, or else with the start of the cursor's shift. Emptying "Out from" clears the absence, whatever "Back at" holds. Clearing or shortening one puts the player back in no shift.
- Submitting an absence mends the plan in these steps. A message counts the shifts that were mended, and names any that weren't.
  1. A shift that has the player on court is split where the absence starts or ends inside it.
  2. If one inside it has no fallback, it's split everywhere that another player's absence starts or ends inside it, provided that at least one part then has a fallback. From here on, and in the message, the parts are shifts of their own.
  3. Each shift that has them on court while out takes its fallback for losing them, and is a draft. The earliest goes first, and ties go by the minutes as mended so far.
  4. A shift with no fallback keeps its four, and loses its approval.

### The screens and the card
- A draft is marked wherever it's shown, and no mark on the board relies on color. The card includes drafts, marked OVER THE LIMIT, or else PLAYER OUT if they hold someone who's out, or else DRAFT. Under "Shifts approved", it has a line for each absence, in the order of the squad.
- "Max run" is a player's longest unbroken time on court. "Min rest" is their shortest break between two such runs.
- Where a line is too wide, names are cut or left out before any shirt is, and the title bar drops the program's name first. A fallback under the board wraps if its shirts alone don't fit. On a terminal of 36 columns or more, an offer shows both shirts of a pair. A number that's cut short ends in an ellipsis.
- On the card's screen, a line that's too wide goes on below, indented. A shirt and its name stay on one row, unless they're too wide for a row of their own.
- The offers scroll to keep the selected one in sight, down to 6 rows. "On court with" doesn't scroll, so in a large squad it leaves out those who share the least time.
- A tiny terminal keeps the fallbacks whole, so under 11 rows (more, where lines wrap) the board shows no players, though its keys still work.

### Saving
- A file that isn't a valid plan is left alone. That includes one with an impossible absence, or with an approved shift that's over the limit or holds someone who's out. A new plan's file may be private to the account that made it.
- The file is looked at when there's a change to save, and again at the end of a run that changed the plan, even if that was undone, and even if Ctrl-C or a signal ends it. A file that has gone is never made again, but saving resumes if it comes back. "Not saved" stays until a save works, even if the change is undone. A run that changed nothing ends quietly.
