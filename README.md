# Four on Court
A wheelchair rugby rotation board for the terminal. You plan a game as a series of shifts. It keeps each approved lineup within the classification limit, offers paired substitutions when one swap won't fit, tracks minutes, rest and time together, and writes a bench card with a fallback for losing any one player. When you do lose one, it mends the rest of the plan.

```text
Four on Court  1 Board   2 Squad   3 Bench card            Limit 8.0  Game 32:00
   Shift              1     2     3     4     5     6     7     Game  Before
   Starts           0:00  5:00  8:00  13:00 16:00 24:00 28:00   mins  shift 3
 3 Amara       3.5   ■■■    ·    ■■■    ·    ■■■    ·    ■■■   22:00  off  3:00
 7 Ben         2.0   ■■■    ·  [ ■■■ ]  ·    ■■■    ·     ·    18:00  off  3:00
 9 Carmen      2.0   ■■■    ·     ·    ■■■   ■■■    ·     ·    16:00  off  3:00
12 Dev         0.5   ■■■    ·     ·    ■■■   ■■■    ·    ■■■   20:00  off  3:00
 4 Eli         3.0    ·    ■■■    ·    ■■■    ·    ■■■    ·    10:00  on   3:00
15 Farah       2.5    ·    ■■■    ·    ■■■    ·    ■■■   ■■■   14:00  on   3:00
21 Gus         1.5    ·    ■■■   ■■■    ·     ·    ■■■   ■■■   16:00  on   3:00
 2 Hana        1.0    ·    ■■■   ■■■    ·     ·    ■■■    ·    12:00  on   3:00
   Points            8.0   8.0   8.0   8.0   8.0   8.0   8.0  128:00
                     OK    OK    OK    OK    OK   draft draft
Shift 3  8:00-13:00  8.0 of 8.0  approved
  Lose #3 Amara -> on #4 Eli (7.5)
  Lose #7 Ben   -> on #9 Carmen (8.0)
  Lose #21 Gus  -> on #12 Dev (7.0)
  Lose #2 Hana  -> on #12 Dev (7.5)

space pick up  enter offers  a approve  s split  ? keys  q quit
```

## Running it
    stet build -o tmp/four-on-court
    cp example.json tmp/game.json
    tmp/four-on-court tmp/game.json            # the board
    tmp/four-on-court tmp/game.json --card     # prints the bench card

To start with your own squad, name a file that doesn't exist yet. Every change is saved at once. A terminal of 80 by 24 shows twelve players and seven shifts, and the board scrolls for more.

| Where | Keys | What they do |
|-|-|-|
| Anywhere | `1` `2` `3` | Show the board, the squad or the bench card |
| | arrows, `h` `j` `k` `l` | Move |
| | `L`, `G` | Set the limit, or the game's length |
| | `u`, `?`, `q` | Undo, list the keys, quit |
| Board | Space | Pick a player up, and then swap them with one on the other side. If that's over the limit, it offers the pairs that fit, or `d` makes the swap as a draft |
| | Enter | List the single and paired substitutions that move this player |
| | `a` | Approve this shift, or withdraw that |
| | `o` | Mark this player out, or change or clear their absence |
| | `c`, `v` | Copy this lineup, paste it |
| | `s`, `x` | Split this shift, remove it |
| | `t`, `+`, `-` | Type its length, or change it by 30 seconds |
| | `<`, `>` | Move it one place earlier or later, with its four, its length and its approval |
| Squad | `n`, Enter, `x` | Add, edit or remove a player |

While a dialog is open, only its own keys work, and Esc closes it.

### When the plan can't be saved
The screen says "Not saved", and the save is tried again every 2 seconds. But a window that has found other contents in its file, such as a second window's work, never writes that file again. If you've changed the plan and it isn't in the file at the end, it's printed, and the exit code is 1. That includes a file that was deleted or replaced after the last save. To keep the printed plan, copy it into a new file.

### When a player is out
Press `o` on their row, and type "Out from" and "Back at" in game time, with Enter after each. Leave "Back at" empty for the rest of the game, or empty "Out from" (Ctrl-U) to clear the absence. Each shift that has them on court in that time takes its fallback, and is a draft for you to approve. A shift with no fallback is first split where other absences start or end, if that gives a part of it one. One `u` takes it all back.

An absence stays at its game time. A shift that you time or move into the absence of one of its four loses its approval, and a message says so.

| On the board | Means |
|-|-|
| `out` in a player's row | They're out for this shift |
| `■OUT■` in a player's row | They're out, but still on court |
| `OUT!` under a shift | It holds someone who's out, so it can't be approved |
| `OVER!` under a shift | It's over the limit as well |

## What's proved
Each proof is about a call that returns. None says that the program can't panic.

**The plan**
- No approved lineup is over the limit, counted in half points, and any lineup within it can be approved unless it holds someone who's out. Changing the limit or a class withdraws just the approvals that it puts over.
- Every player in a shift is in the squad, and no two share a shirt.
- Setting a lineup, and giving or withdrawing an approval, change that shift and nothing else. A lineup that has changed is a draft. Setting one is refused just when it brings on someone who's out.
- Splitting a shift halves it. Timing one trades time with the next, or with the one before if it's the last. Removing one gives its time to the one before, or to the next if it's the first.
- Those three keep the lineup of every shift that's left, and its approval unless it now holds someone who's out. They're refused just when a shift would have no time, or when you time or remove the only shift. A refused change leaves the plan as it was.
- Moving a shift trades it with its neighbor. Each keeps its four and its length, and keeps its approval unless it now holds someone who's out. Every other shift keeps its times, its four and its approval. A move is refused just when there's no neighbor on that side, and then changes nothing.
- A new game length keeps just the shifts that start before it ends, and retimes only the last of them.

**Absences**
- No approved lineup holds a player who's out for that shift, whatever is changed later. Nor does an offer or a fallback.
- A player has one absence at most. It's accepted just when it starts in the game, and any return is after that and no later than the game's end. Clearing one changes no shift.
- Marking a player out changes no lineup or approval outside their absence, or in a shift where they weren't on court, and approves nothing. Afterwards they're only on court while out in drafts for which no lineup within the limit is available, not even for one second.
- A new game length keeps just the absences that start in time, and turns a return past its end into the rest of the game. Removing a player removes just their absence.
- That each mended shift takes the very fallback that NOTES.md says, that one with none keeps its four, and that no more shifts are split than it says, are only tested. So are the counts and names in the messages, and the marks on the board.

**The board's actions**
- A swap, a chosen offer, a paste, an approval, a split, a removal, a move and a step of time act on the cursor's shift. A swap or a paste that brings on someone who's out changes nothing. Any other swap is made if it fits, and otherwise opens the offers for that move. Submitting a dialog never approves a lineup.
- Undo takes back the latest change to the plan, whether it was one of those or a change to the squad, an absence, the limit or a length.
- After a move, the cursor is on the moved shift and the same player, nobody is held, and a copied lineup is still copied. Where undo puts the cursor is only tested.
- The limit, the game's length and a shift's length are set to what you enter, unless that's refused. No other dialog changes the limit or the game's length.
- A player's form sets the shirt, name and class that you enter, and changes nobody else's. A valid one is only refused for a shirt that's taken.
- The absence form sets or clears the absence of the cursor's player as you enter it, or else changes nothing.
- Submitting the limit's dialog or a player's form changes no absence, lineup or time, and withdraws just the approvals that it puts over. The exception is adding the fourth player, which drafts the first shifts. That opening, typing in and canceling those dialogs changes nothing is only tested.
- What a new game length or removing a player does to shifts and absences is proved of the plan's own code, as above. It isn't proved that the screens change nothing more.
- Which key runs which action, which four `c` copies or `d` drafts, and reading the points and times that you type, are only tested.

**Minutes, rest and time together**
- Once the squad has four players, each one's minutes are the sum of their shifts, and together they total four times the game's length. Two players' time together is the sum of the shifts that they share.
- Moving a shift changes nobody's minutes, and no two players' time together.
- A player's longest run and shortest rest each really occur, and none is longer or shorter. Their time in the board's "Before" column goes back to when they last came on or off, or to the start.
- These proofs stop at the number. Where it's drawn on a screen is only tested.

**Offers and fallbacks**
- The substitutions found for a move are all those that make it by changing one or two players within the limit and hold nobody who's out, and no others. Singles come first, and then the most points.
- The text of an offer's Off and On cells gives the shirts of just the players who move, and its Points cell gives the new total. Which offer a row shows, the names beside the shirts, and fitting the cells on the screen, are only tested.
- A fallback is within the limit and leaves out the lost player and anyone who's out, and no such lineup changes fewer players. Ties go to the most points, then the fewest minutes, then the order of the squad. None is found only when none exists.

**The bench card**
- `--card` prints every shift of the plan that it read, once and in order, with the right times, total and verdict.
- A shift's Court line names its four. Its Off and On lines are there just when the lineup changes, and name just the changes that get there from the shift before.
- Each of the four has a Lose line, which begins with their shirt. It ends with the changes that make their fallback and its total, or with NO FALLBACK just when none exists. The lines under the board are made by the same code. That they're for the cursor's shift is only tested, as is the card's own screen.
- The lost player's name, the card's first two lines, its list of absences and its table of minutes are only tested.

**Saving**
- Opening a file gives the plan that was read from it, or a new one if it's missing. The reading itself is only tested, here and for `--card`. That includes refusing a file that isn't a plan, so that it's never saved over.
- Only a save writes to a file, and it only asks to replace what this run read there or tried to write. Checking that the file still holds that, and writing it, are left to the standard library.
- A save only succeeds if the plan was already saved or the write worked. After one that fails, no plan counts as saved.
- Once a save has read someone else's work in the file, no later save of that run asks to write. Nor does one after the standard library has reported a change, unless the file then turned out to be missing. That other failures are tried again is only tested.
- However the board ends, its last check of the file passes, or else something is printed and the exit code is 1. For a run that has changed its plan, that check only passes if it reads that very plan from the file. That the plan which is checked and printed is the one on the screen is only tested, as is the quiet end of a run that changed nothing.

## What's checked as it runs
- That a lineup's four all differ is checked whenever one is made.
- A plan that's read from a file is refused if an approved lineup is over the limit, a shift has an unknown player, two players share a shirt, the shifts don't add up to the game, an absence is impossible, or an approved lineup holds someone who's out.

## What's only tested
Besides the parts named above: that no offer is listed twice, the messages, that a saved plan reads back the same, and that every change is saved.

On generated plans, the tests compare offers, fallbacks and mending with a plain model, time each player second by second, follow the card and the offers as a coach would, and press random keys. They also check the printed card for squads of up to 100, move a shift in the largest plan, mend one around 99 absences, and save with a failing disk, through crashes and power losses, with two copies running, and while the file is deleted or replaced.
