"""Runs the built program, $PROGRAM, on a terminal of its own. The scripts beside this import it."""
import json
import os
import pty
import termios

GAME_SECONDS = 999 * 60


def saved_after(plan, keys):
    """Opens the plan on the board, types the keys and quits. Returns the plan that was saved."""
    with open("plan.json", "w") as file:
        json.dump(plan, file)

    child, terminal = pty.fork()
    if child == 0:
        termios.tcsetwinsize(0, (24, 80))
        os.execv(os.environ["PROGRAM"], ["four-on-court", "plan.json"])

    output = b""
    while b"Starts" not in output:
        output += os.read(terminal, 65536)
    os.write(terminal, keys + b"q")

    # Read to the end, since it can't end while the terminal's buffer is full.
    try:
        while os.read(terminal, 65536):
            pass
    except OSError:  # This is how Linux reports that the other end has closed.
        pass
    assert os.waitpid(child, 0)[1] == 0

    with open("plan.json") as file:
        return json.load(file)
