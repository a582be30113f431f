# Reviews

## 2027-01-09, at 54a4092
**No bug found.**

### What was tried
All of it was on the built program, in a terminal.
- 15,000 random actions from the example plan, against a model written for this review: moves, swaps, pastes, approvals, splits, times, limits, game lengths, absences, removing a player and undo. The saved plan matched after each one, and the card's times and fallbacks matched at every tenth.
- Moving a shift at both ends, into an absence and back, over the limit, with a player held, on the other screens and with a dialog open.
- Files that were cut short, doubled, empty, another program's, piped in, reached through a link, or deleted or replaced while open. Two copies on one file, and SIGTERM while the plan couldn't be saved.
- Long names, repeated ones, other scripts, names that look like the card's own text, and pasted text. Terminals down to 40 columns or 8 rows.
- Size: with 100 players and 999 shifts, the card takes 5 s. With 59,940 one-second shifts it takes 60 s, but no coach would have that plan.

### For the owner to decide
Each of these is as NOTES.md says, but could hurt a coach. The worst is first, and each starts from the example plan.
1. **Quitting doesn't notice that the plan is gone.** Press `>`, delete the file or copy another plan over it, and press `q`. The program says nothing and exits with 0, and the coach's plan is nowhere. Should quitting check the file?
2. **A plan that can't be saved is lost with the terminal.** Open one file twice. Press `>` in the first copy, and `s` in the second, which says "Not saved" from then on. Close that terminal, and its changes are gone, since they're only ever printed. Should they go to a second file?
3. **A slip that's saved is final once you quit.** Type 3 for 32 under `G`. It says that six shifts were dropped, and saves at once. After `q`, nothing brings them back. Should it ask first, or keep a backup?
4. **Correcting an absence doesn't correct the plan.** Mark Amara out from 1:00, and then change that to 10:00. She's still off from 1:00, and has 1:00 in all. Only undo puts her back. Should the form say so?
5. **A shorter game can drop a return without saying so.** Mark Amara out from 18:00 to 26:00, and set the game to 24 minutes and then to 32. The card now has her out for the rest of the game. The message only counted the dropped shifts.
6. **A move into an absence costs an approval.** Mark Eli out from 0:00 to 5:00, and press `>` and then `<` on shift 1. The order is as it was, but shift 2 is a draft. This is the open question in NOTES.md.

### Gaps in the checks
The program is right in each case. In a scratch copy, each of these slips left every claim proved, so README.md now says where those proofs stop.
- The limit's dialog withdraws every approval, even when the limit goes up. **All 152 tests pass too.**
- Editing a player clears their absence. **All 152 tests pass too.**
- A file that isn't a plan opens as a new plan, and so can be saved over. A test catches this.
- `c` copies the first shift's four, wherever the cursor is. A test catches this.
