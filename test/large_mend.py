#!/usr/bin/env python3
"""Mends the longest shift of a full squad on a terminal, with $PROGRAM, and checks what it saves."""
from board import GAME_SECONDS, saved_after

# One shift lasts the whole game, and all but the first player are out for a while. So nobody can
# play all of it, and losing the first player splits it at every start and return.
absences = [
    {"player": n, "from_second": 300 * n, "back_at_second": 300 * n + 100} for n in range(1, 100)
]
plan = {
    "limit_half_points": 16,
    "game_minutes": 999,
    "players": [{"shirt": n, "name": "Sam", "half_points": 4} for n in range(100)],
    "shifts": [{"seconds": GAME_SECONDS, "lineup": [0, 1, 2, 3], "is_approved": False}],
    "absences": absences,
}
shifts = saved_after(plan, b"o\r\r")["shifts"]

edges = [away[edge] for away in absences for edge in ("from_second", "back_at_second")]
spans = list(zip([0] + edges, edges + [GAME_SECONDS]))
assert [shift["seconds"] for shift in shifts] == [end - start for start, end in spans]
for shift, (start, _) in zip(shifts, spans):
    out = {away["player"] for away in absences if away["from_second"] == start}
    assert not set(shift["lineup"]) & (out | {0}) and not shift["is_approved"]
