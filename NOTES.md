# Notes

## Open questions
- **Does the limit move with the lineup?** Some competitions add to it for each woman or older player on court. The spec speaks of one total that the coach enters, so there's one limit for the whole game. A coach can enter such a player's class less the allowance, and that's why a class may be 0.
- **May a lineup that isn't approved be over the limit?** The spec only rules out approved ones. Here a draft may be over, and is marked wherever it's shown.
- **Do breaks count as rest?** The spec gives none, so all times are on the game clock.
- **What do minutes total with fewer than four players?** The spec says always four times the game. Here there are no shifts yet, so they total 0:00, and the card says why. The alternative is to print no card until there are four.
- **Should quitting check that the file still holds the plan?** The file is only looked at when there's a change to save. If something else deletes or replaces it after the last change, `q` exits with 0 and that plan is gone. A check would print the plan and exit with 1, but also when a second copy had simply carried on from it.
- **Should a plan that can't be saved go to a second file?** It's only printed at the end, so it's lost if the terminal is closed or the program is killed. A file that was deleted while the board was open isn't made again, either.
- **What gives way on a very small terminal?** The fallbacks are kept whole, so under 11 rows (more, where lines wrap) the board shows no players, though its keys still work. The alternative is to hide the fallbacks first.

## Rules that always hold
1. No lineup that I've approved is over the limit, counted exactly in half points, even after I change the limit or a player's class.
2. Every shift has four different players from my squad.
3. Once I have four players, their minutes add up to four times the game's length.
4. A substitution that I'm offered fits the limit, and makes the move that I asked for.
5. A fallback fits the limit, leaves out the player I've lost, and changes as few players as possible. It says that there's none only when there's none.
6. If I make the changes that an offer or the card names, I get the lineup that it means.
7. No lineup is approved unless I approved it.
8. My saved plan is never lost or overwritten by mistake.

## Other rules
- A new plan has a limit of 8.0 and lasts 32 minutes. It has no shifts until the fourth player is added, and then those four are drafted for four equal quarters.
- Shirts run from 0 to 99 and can't be shared. A class or a limit is from 0 to 99.5, and a value between half points is refused, never rounded. A game is 1 to 999 whole minutes, and a shift is at least a second.
- A name can't hold control characters or marks for the direction of text.
- Players are listed in the order that they were added. One who's in a shift can't be removed.
- Changing a shift's lineup makes it a draft. Changing its time or splitting it doesn't. An approval that was withdrawn doesn't come back when the limit goes up again.
- A swap changes only the cursor's shift. A copied lineup is forgotten when a player is added or removed.
- A shift trades time with the next one, or with the one before if it's the last. A removed shift's time goes to the one before, or to the next if it's the first.
- A longer game stretches the last shift. A shorter one drops the shifts that no longer start in time, and says so.
- Offers list singles before pairs, and then the most points first.
- Of the fallbacks that change the fewest players, the one with the most points wins, then the four with the fewest planned minutes, and then the order of the squad. A fallback treats everyone else in the squad as available, and covers that one shift.
- The card includes shifts that aren't approved, marked DRAFT or OVER THE LIMIT.
- Where a line is too wide, names are cut or left out before any shirt is. A fallback under the board wraps if its shirts alone don't fit. On a terminal of 36 columns or more, an offer shows both shirts of a pair. A number that's cut short ends in an ellipsis. The offers scroll to keep the selected one in sight, down to 6 rows. "On court with" doesn't scroll, so in a large squad it leaves out those who share the least time.
- "Max run" is a player's longest unbroken time on court. "Min rest" is their shortest break between two such runs.
- Undo goes back as far as the start of this run of the program.
- A file that isn't a valid plan is left alone, and so is one that someone else has changed since it was opened. While the plan can't be saved, the screen says so and it's tried again every 2 seconds, even if the change is undone. If it still can't be at the end, the plan is printed and the exit code is 1.
