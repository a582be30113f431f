#!/usr/bin/env python3
"""Mends the longest shift of a full squad on a terminal, with $PROGRAM, and checks what it saves."""
import json
import os
import pty
import termios

GAME_SECONDS = 999 * 60

# One shift lasts the whole game, and all but the first player are out for a while. So nobody can
# play all of it, and losing the first player splits it at every start and return.
absences = [
    {"player": n, "from_second": 300 * n, "back_at_second": 300 * n + 100} for n in range(1, 100)
]
plan = {
    "limit_half_points": 16,
    "game_minutes": 999,
    "players": [{"shirt": n, "name": "Sam", "half_points": 4} for n in range(100)],
    "shifts": [{"seconds": GAME_SECONDS, "lineup": [0, 1, 2, 3], "is_approved": False}],
    "absences": absences,
}
with open("plan.json", "w") as file:
    json.dump(plan, file)

child, terminal = pty.fork()
if child == 0:
    termios.tcsetwinsize(0, (24, 80))
    os.execv(os.environ["PROGRAM"], ["four-on-court", "plan.json"])

output = b""
while b"Starts" not in output:
    output += os.read(terminal, 65536)
os.write(terminal, b"o\r\rq")

# Read to the end, since it can't end while the terminal's buffer is full.
try:
    while os.read(terminal, 65536):
        pass
except OSError:  # This is how Linux reports that the other end has closed.
    pass
assert os.waitpid(child, 0)[1] == 0

with open("plan.json") as file:
    shifts = json.load(file)["shifts"]

edges = [away[edge] for away in absences for edge in ("from_second", "back_at_second")]
spans = list(zip([0] + edges, edges + [GAME_SECONDS]))
assert [shift["seconds"] for shift in shifts] == [end - start for start, end in spans]
for shift, (start, _) in zip(shifts, spans):
    out = {away["player"] for away in absences if away["from_second"] == start}
    assert not set(shift["lineup"]) & (out | {0}) and not shift["is_approved"]
