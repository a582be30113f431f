# Four on Court
A wheelchair rugby rotation board for the terminal. You plan a game as a series of shifts. It keeps each approved lineup within the classification limit, offers paired substitutions when one swap won't fit, tracks minutes, rest and time together, and writes a bench card with a fallback for losing any one player.

```text
Four on Court  1 Board   2 Squad   3 Bench card            Limit 8.0  Game 32:00
   Shift              1     2     3     4     5     6     7     Game  Before
   Starts           0:00  5:00  8:00  13:00 16:00 24:00 28:00   mins  shift 3
 3 Amara       3.5   ■■■    ·    ■■■    ·    ■■■    ·    ■■■   22:00  off  3:00
 7 Ben         2.0   ■■■    ·  [ ■■■ ]  ·    ■■■    ·     ·    18:00  off  3:00
 9 Carmen      2.0   ■■■    ·     ·    ■■■   ■■■    ·     ·    16:00  off  3:00
12 Dev         0.5   ■■■    ·     ·    ■■■   ■■■    ·    ■■■   20:00  off  3:00
 4 Eli         3.0    ·    ■■■    ·    ■■■    ·    ■■■    ·    10:00  on   3:00
15 Farah       2.5    ·    ■■■    ·    ■■■    ·    ■■■   ■■■   14:00  on   3:00
21 Gus         1.5    ·    ■■■   ■■■    ·     ·    ■■■   ■■■   16:00  on   3:00
 2 Hana        1.0    ·    ■■■   ■■■    ·     ·    ■■■    ·    12:00  on   3:00
   Points            8.0   8.0   8.0   8.0   8.0   8.0   8.0  128:00
                     OK    OK    OK    OK    OK   draft draft
Shift 3  8:00-13:00  8.0 of 8.0  approved
  Lose #3 Amara -> on #4 Eli (7.5)
  Lose #7 Ben   -> on #9 Carmen (8.0)
  Lose #21 Gus  -> on #12 Dev (7.0)
  Lose #2 Hana  -> on #12 Dev (7.5)

space pick up  enter offers  a approve  s split  ? keys  q quit
```

## Running it
    stet build -o tmp/four-on-court
    cp example.json tmp/game.json
    tmp/four-on-court tmp/game.json            # the board
    tmp/four-on-court tmp/game.json --card     # prints the bench card

To start with your own squad, name a file that doesn't exist yet. Every change is saved at once. A terminal of 80 by 24 shows twelve players and seven shifts, and the board scrolls for more.

| Where | Keys | What they do |
|-|-|-|
| Anywhere | `1` `2` `3` | Show the board, the squad or the bench card |
| | arrows, `h` `j` `k` `l` | Move |
| | `L`, `G` | Set the limit, or the game's length |
| | `u`, `?`, `q` | Undo, list the keys, quit |
| Board | Space | Pick a player up, and then swap them with one on the other side. If that's over the limit, it offers the pairs that fit, or `d` makes the swap as a draft |
| | Enter | List the single and paired substitutions that move this player |
| | `a` | Approve this shift, or withdraw that |
| | `c`, `v` | Copy this lineup, paste it |
| | `s`, `x` | Split this shift, remove it |
| | `t`, `+`, `-` | Type its length, or change it by 30 seconds |
| Squad | `n`, Enter, `x` | Add, edit or remove a player |

## What's proved
- No approved lineup is over the limit, counted in half points, and any lineup within it can be approved. Changing the limit or a class withdraws just the approvals that it puts over.
- Every player in a shift is in the squad. That a lineup's four all differ is checked whenever one is made.
- Once the squad has four players, each one's minutes are the sum of their shifts, and together they total four times the game's length.
- The substitutions found for a move are all those that make it by changing one or two players within the limit, and no others.
- A fallback is within the limit and leaves out the lost player, and no such lineup changes fewer players. None is found only when none exists.

A plan that's read from a file is checked against the first three rules each time, and refused if it breaks one.

## What's only tested
Reading the points and times that you type, the keys, the screens and the card's wording, the order of offers, the choice between equally small fallbacks, rest and time together, which shift gains or loses time, undo, and saving. The tests compare offers and fallbacks with a plain model, press random keys, check the printed card for squads of up to 100, and save with a failing disk and with two copies running.
