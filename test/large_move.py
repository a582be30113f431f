#!/usr/bin/env python3
"""Moves a shift of the largest plan on a terminal, with $PROGRAM, and checks what it saves."""
import random

from board import GAME_SECONDS, saved_after

# A full squad in the longest game, with a shift every second. Everyone is out for one second, and
# the first player's is the one that the first shift is moved into.
random.seed(1)
lineups = [sorted(random.sample(range(1, 100), 4)) for _ in range(GAME_SECONDS)]
lineups[0] = [0, 1, 2, 3]
plan = {
    "limit_half_points": 16,
    "game_minutes": 999,
    "players": [{"shirt": n, "name": "Sam", "half_points": 4} for n in range(100)],
    "shifts": [
        {"seconds": 1, "lineup": four, "is_approved": at < 999} for at, four in enumerate(lineups)
    ],
    "absences": [
        {"player": player, "from_second": second, "back_at_second": second + 1}
        for player, second in enumerate([2] + list(range(1000, 1099)))
    ],
}
saved = saved_after(plan, b">>")

first, second, third, *rest = plan["shifts"]
plan["shifts"] = [second, third, {**first, "is_approved": False}, *rest]
assert saved == plan
