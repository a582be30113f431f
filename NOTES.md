# Notes

## Open questions
- **Does the limit move with the lineup?** Some competitions add to it for each woman or older player on court. The spec speaks of one total that the coach enters, so there's one limit for the whole game. A coach can enter such a player's class less the allowance, and that's why a class may be 0.
- **May a lineup that isn't approved be over the limit?** The spec only rules out approved ones. Here a draft may be over, and is marked wherever it's shown.
- **Do breaks count as rest?** The spec gives none, so all times are on the game clock.

## Rules that always hold
1. No lineup that I've approved is over the limit, counted exactly in half points, even after I change the limit or a player's class.
2. Every shift has four different players from my squad.
3. My players' minutes add up to four times the game's length.
4. A substitution that I'm offered fits the limit, and makes the move that I asked for.
5. A fallback fits the limit, leaves out the player I've lost, and changes as few players as possible. It says that there's none only when there's none.
6. My saved plan is never lost or overwritten by mistake.
