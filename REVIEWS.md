# Reviews
The owner has settled all of the questions below, and NOTES.md has the rules as they now stand.

## 2027-01-09, at 54a4092
**No bug found.**

### What was tried
All of it was on the built program, in a terminal.
- 15,000 random actions from the example plan, against a model written for this review: moves, swaps, pastes, approvals, splits, times, limits, game lengths, absences, removing a player and undo. The saved plan matched after each one, and the card's times and fallbacks matched at every tenth.
- Moving a shift at both ends, into an absence and back, over the limit, with a player held, on the other screens and with a dialog open.
- Files that were cut short, doubled, empty, another program's, piped in, reached through a link, or deleted or replaced while open. Two copies on one file, and SIGTERM while the plan couldn't be saved.
- Long names, repeated ones, other scripts, names that look like the card's own text, and pasted text. Terminals down to 40 columns or 8 rows.
- Size: with 100 players and 999 shifts, the card takes 5 s. With 59,940 one-second shifts it takes 60 s, but no coach would have that plan.

### For the owner to decide
Each of these is as NOTES.md says, but could hurt a coach. The worst is first, and each starts from the example plan.
1. **Quitting doesn't notice that the plan is gone.** Press `>`, delete the file or copy another plan over it, and press `q`. The program says nothing and exits with 0, and the coach's plan is nowhere. Should quitting check the file?
2. **A plan that can't be saved is lost with the terminal.** Open one file twice. Press `>` in the first copy, and `s` in the second, which says "Not saved" from then on. Close that terminal, and its changes are gone, since they're only ever printed. Should they go to a second file?
3. **A slip that's saved is final once you quit.** Type 3 for 32 under `G`. It says that six shifts were dropped, and saves at once. After `q`, nothing brings them back. Should it ask first, or keep a backup?
4. **Correcting an absence doesn't correct the plan.** Mark Amara out from 1:00, and then change that to 10:00. She's still off from 1:00, and has 1:00 in all. Only undo puts her back. Should the form say so?
5. **A shorter game can drop a return without saying so.** Mark Amara out from 18:00 to 26:00, and set the game to 24 minutes and then to 32. The card now has her out for the rest of the game. The message only counted the dropped shifts.
6. **A move into an absence costs an approval.** Mark Eli out from 0:00 to 5:00, and press `>` and then `<` on shift 1. The order is as it was, but shift 2 is a draft. This is the open question in NOTES.md.

### Gaps in the checks
The program is right in each case. In a scratch copy, each of these slips left every claim proved, so README.md now says where those proofs stop.
- The limit's dialog withdraws every approval, even when the limit goes up. **All 152 tests pass too.**
- Editing a player clears their absence. **All 152 tests pass too.**
- A file that isn't a plan opens as a new plan, and so can be saved over. A test catches this.
- `c` copies the first shift's four, wherever the cursor is. A test catches this.

## 2027-01-09, at ea25bc3
**No bug found.** This review looked where the one above didn't: at what the screens show, at other squads than the example's, and at how keys and files reach the program.

### What was tried
All of it was on the built program, in a terminal.
- 15,000 random actions on about 190 random plans, of 4 to 16 players at the start, with the terminal resized along the way. The screens were read back and compared with a model written for this review: the board's cells, marks, minutes, "Before" column and fallbacks, and the squad's runs, rests and time together.
- In those, about 1,800 chosen offers each gave the lineup that its row named. Setting the limit, and adding or editing a player, changed nothing more than NOTES.md says, and undo went back through all of them.
- Whole forms typed in one burst, 40,000 random keys with broken UTF-8 and pastes among them, terminals down to 1 by 1, and Ctrl-Z with a dialog open. Nothing panicked.
- Files edited by hand: a byte-order mark, CRLF, repeated or misspelled fields, bad lineups and huge numbers. Names with joiners, emoji and combining marks.
- A missing folder that's made later, a dangling link, a limit on file size, and 60 SIGKILLs in a stream of saves. The file always stayed a valid plan, and a plan that was printed because it couldn't be saved could be opened.
- Speed: keys take about 10 ms after 10,000 changes. With 100 players and no fallback at all, a key on the board takes 0.1 s, and the card's screen opens in 2 s.

A read-only file is still untried, since this session also ran as root.

### For the owner to decide
None of these breaks a rule in NOTES.md, but each could hurt a coach. The worst is first, and all but the last start from the example plan.
1. **A forgotten second window can take over the file.** Use a file that the program has saved before, and open it twice. Press `>` in the first copy, and `x` in the second, which says "Not saved". Now press `u` in the first. The file is as it was, so within 2 seconds the second copy saves its plan, which has lost a shift. The first still shows seven shifts. It quits with 0 and no warning, or else can't save its next change. Should a copy that has met someone else's change stop trying?
2. **A short absence on the bench can block the mending of a long shift.** Mark Gus and Hana out from 16:00 to 17:00, and then Dev from 16:00 to 24:00. It says "Couldn't mend shift 5: no fallback", and Dev stays on for all eight minutes, though Ben, Carmen, Eli and Hana could play from 17:00. Splitting the shift there by hand, and submitting again, finds them. Should mending also split where someone on the bench comes back?
3. **`x` and `u` say nothing.** On the board, `x` removes shift 1 and saves at once, with no message, and its five minutes go to a shift that stays approved. `u` doesn't say what it took back, even on a screen that doesn't show it. A slip is easy to miss until it's too late to undo. Should each give a message?
4. **Correcting a mistyped limit doesn't bring the approvals back.** Type 7 under `L`, and then 8. All seven shifts are drafts, and only undo restores the five approvals. Should the message mention `u`?
5. **A new plan's file is private.** It's made with mode 0600, even with a umask of 022, so an assistant with another account can't print the card. An existing file keeps its mode. Is that wanted?
