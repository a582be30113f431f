# Four on Court
Four on Court helps a wheelchair rugby coach plan who plays when. It runs in a terminal, keeps the lineups that you approve within the classification limit, and prints a card for the bench that says what to do if you lose any one player.

It uses a few words in a fixed way:
- A player's **class** is their classification value, in points, such as 2.5.
- The **limit** is the most points that the four on court may add up to. It's 8.0 unless you change it.
- A **shift** is a stretch of the game that's played by one lineup of four. A plan is a series of shifts that fill the game.
- A shift is a **draft** until you approve it. A draft may be over the limit, but then it can't be approved.
- An **offer** is a substitution of one or two players that fits the limit. When one swap won't fit, a second can pay for it.
- A **fallback** is the lineup to use if one of the four has to come off. It fits the limit, and changes as few players as it can.

## From the example plan to a bench card
In this folder, build the program and open a copy of the example plan:

    stet build -o tmp/four-on-court
    cp example.json tmp/game.json
    tmp/four-on-court tmp/game.json

The board has a row for each player, with their shirt and class, and a column for each shift. Blocks mark who's on court, and brackets mark the cursor. On the right are each player's minutes, and how long they'll have been on or off when the cursor's shift starts. That shift's fallbacks are below.

```text
Four on Court  1 Board   2 Squad   3 Bench card            Limit 8.0  Game 32:00
   Shift              1     2     3     4     5     6     7     Game  Before
   Starts           0:00  5:00  8:00  13:00 16:00 24:00 28:00   mins  shift 1
 3 Amara       3.5 [ ■■■ ]  ·    ■■■    ·    ■■■    ·    ■■■   22:00
 7 Ben         2.0   ■■■    ·    ■■■    ·    ■■■    ·     ·    18:00
 9 Carmen      2.0   ■■■    ·     ·    ■■■   ■■■    ·     ·    16:00
12 Dev         0.5   ■■■    ·     ·    ■■■   ■■■    ·    ■■■   20:00
 4 Eli         3.0    ·    ■■■    ·    ■■■    ·    ■■■    ·    10:00
15 Farah       2.5    ·    ■■■    ·    ■■■    ·    ■■■   ■■■   14:00
21 Gus         1.5    ·    ■■■   ■■■    ·     ·    ■■■   ■■■   16:00
 2 Hana        1.0    ·    ■■■   ■■■    ·     ·    ■■■    ·    12:00
   Points            8.0   8.0   8.0   8.0   8.0   8.0   8.0  128:00
                     OK    OK    OK    OK    OK   draft draft

Shift 1  0:00-5:00  8.0 of 8.0  approved
  Lose #3 Amara  -> on #4 Eli (7.5)
  Lose #7 Ben    -> on #21 Gus (7.5)
  Lose #9 Carmen -> on #21 Gus (7.5)
  Lose #12 Dev   -> on #4 Eli, #2 Hana; also off #3 Amara (8.0)

space pick up  enter offers  a approve  s split  ? keys  q quit
```

Now start Gus in place of Ben:
1. Press the down arrow once to reach Ben, and press Space to pick him up.
2. Press it five more times to reach Gus, and press Space to swap them. Shift 1 becomes a draft.
3. Press `a` to approve it, and `q` to quit. Every change is saved as you make it.

Then print the card:

    tmp/four-on-court tmp/game.json --card

It begins like this, and goes on through the other five shifts to a table of everyone's minutes:

```text
BENCH CARD  Limit 8.0  Game 32:00
Shifts approved: 5 of 7

Shift 1  0:00-5:00  7.5 of 8.0  approved
  Court:  #3 Amara, #9 Carmen, #12 Dev, #21 Gus
  Lose #3 Amara  -> on #4 Eli (7.0)
  Lose #9 Carmen -> on #15 Farah (8.0)
  Lose #12 Dev   -> on #2 Hana (8.0)
  Lose #21 Gus   -> on #7 Ben (8.0)

Shift 2  5:00-8:00  8.0 of 8.0  approved
  Off:    #3 Amara, #9 Carmen, #12 Dev
  On:     #4 Eli, #15 Farah, #2 Hana
  Court:  #4 Eli, #15 Farah, #21 Gus, #2 Hana
  Lose #4 Eli    -> on #7 Ben (7.0)
  Lose #15 Farah -> on #7 Ben (7.5)
  Lose #21 Gus   -> on #12 Dev (7.0)
  Lose #2 Hana   -> on #12 Dev (7.5)
```

The Off and On lines give the changes that start a shift. Each Lose line gives a fallback and its points, or says NO FALLBACK if there's none.

To start with your own squad, name a file that doesn't exist yet, and press `n` to add each player.

## The keys
| Where | Keys | What they do |
|-|-|-|
| Anywhere | `1` `2` `3` | Show the board, the squad or the bench card |
| | arrows, `h` `j` `k` `l` | Move |
| | `L`, `G` | Set the limit, or the game's length |
| | `u`, `?`, `q` | Undo, list the keys, quit |
| Board | Space | Pick a player up, and then swap them with one on the other side. If that's over the limit, choose one of the offers, or press `d` to make the swap as a draft |
| | Enter | List the offers that take this player off, or bring them on |
| | `a` | Approve this shift, or withdraw that |
| | `o` | Mark this player out, or change or clear their absence |
| | `c`, `v` | Copy this lineup, paste it |
| | `s`, `x` | Split this shift, remove it |
| | `t`, `+`, `-` | Type its length, or change it by 30 seconds |
| | `<`, `>` | Move it one place earlier or later, with its four, its length and its approval |
| Squad | `n`, Enter, `x` | Add, edit or remove a player |

While a dialog is open, only its own keys work, and Esc closes it. The squad's screen also shows each player's rest, and their time on court with each teammate. A terminal of 80 by 24 shows twelve players and seven shifts, and the board scrolls for more.

## When a player is out
Press `o` on their row, and type "Out from" and "Back at" in game time, with Enter after each. Leave "Back at" empty for the rest of the game, or empty "Out from" with Ctrl-U to clear the absence.

The program then mends the plan. Each shift that has them on court in that time takes its fallback, if it has one, and is a draft for you to approve. Shifts are split where that's needed, and one `u` takes it all back.

An absence stays at its game time. So a shift that you time or move into the absence of one of its four loses its approval.

| On the board | Means |
|-|-|
| `out` in a player's row | They're out for this shift |
| `■OUT■` in a player's row | They're out, but still on court |
| `OUT!` under a shift | It holds someone who's out, so it can't be approved |
| `OVER` under a shift | It's over the limit, so it can't be approved |
| `OVER!` under a shift | It's over the limit, and holds someone who's out |

## When the plan can't be saved
The screen says "Not saved", and the save is tried again every 2 seconds. But a window that has found other contents in its file, such as a second window's work, never writes that file again.

If you've changed the plan and it isn't in the file at the end, it's printed, and the exit code is 1. That includes a file that was deleted or replaced after the last save. To keep the printed plan, copy it into a new file, since there's no other backup.

## What's proved
The compiler proves these for every plan, when you run `stet prove --thorough`. Each proof is about a step that finishes, and none says that the program can't crash.

- **Approvals.** No approved lineup is over the limit, counted exactly in half points, or holds a player who's out. Any other lineup can be approved. A changed lineup is a draft, and submitting a dialog never approves one.
- **Fallbacks.** A fallback fits the limit, and leaves out the lost player and anyone who's out. No such lineup changes fewer players, and none is found only when none exists.
- **Offers.** The offers are just the changes of one or two players that make your move, fit the limit and hold nobody who's out.
- **Minutes.** Once there are four players, their minutes total four times the game's length. Each one's minutes, longest run, shortest rest and time with a teammate are those that the shifts give.
- **Changes.** Swapping, pasting, approving, splitting, timing, moving and removing act on the cursor's shift, and change no other except the neighbor that trades time or places with it. A new limit or class withdraws just the approvals that it puts over. Undo takes back the latest change.
- **Absences.** Marking a player out changes no lineup or approval outside their absence. They're only left on court in a shift if no four within the limit could play even one second of it.
- **The printed card.** It has every shift in order, with the right times, points, verdict and four. Its Off, On and Lose lines name the changes that give the lineup that's meant.
- **Saving.** A save only asks to replace what this window read or tried to write, and never asks again once it has met someone else's work. When the board ends, a changed plan is either read back from the file, or else something is printed and the exit code is 1.

## What's checked as it runs
Whenever a lineup is made, the program checks that its four players all differ. Whenever a plan is read from a file, it checks that the plan keeps the rules on approvals, shirts, times and absences.

## What's only tested
`stet test --thorough --scripts` runs the tests. They press random keys, compare offers, fallbacks and mending with a slow, plain model, and run the largest plans through the built program. These are the main things that rest on tests alone:

- **The keys and screens.** That covers which key runs which action, reading the points and times that you type, the messages, and where numbers, names and marks are drawn. It also covers which four `c` copies or `d` drafts, where undo puts the cursor, that no offer is listed twice, and that opening or canceling a dialog changes nothing.
- **The details of mending.** That covers exactly where shifts are split, that each mended one takes its own fallback, and that one with no fallback keeps its four.
- **The rest of the card.** That covers its first two lines, its list of absences, the lost player's name and the table of minutes.
- **The file itself.** That covers saving every change, reading a plan back as it was saved, refusing a file that isn't a plan, trying a failed save again, and printing the very plan that was on the screen. The tests include a failing disk, crashes, power losses and two windows on one file. Comparing the file and writing it are left to Stet's standard library.

[NOTES.md](NOTES.md) has the rest of the rules, and [AGENTS.md](AGENTS.md) shows a programmer around the code.
