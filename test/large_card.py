#!/usr/bin/env python3
"""Prints cards for large plans with the built program, $PROGRAM, and checks each printed fallback."""
import json
import os
import random
import re
import subprocess


def fewest_changes(classes, limit, court, lost, out):
    """Works it out with no search: the highest classes go off, and the lowest come on."""
    stay = sorted(classes[player] for player in court if player != lost and player not in out)
    bench = sorted(classes[player] for player in set(range(len(classes))) - set(court) - out)
    for count in range(4 - len(stay), min(4, len(bench)) + 1):
        if sum(stay[: 4 - count]) + sum(bench[:count]) <= limit:
            return count
    return None


def shirts(text):
    return {int(number) for number in re.findall(r"#(\d+)", text)}


def check(classes, limit, minutes, lineups, absences=()):
    seconds = 60 * minutes // len(lineups)
    plan = {
        "limit_half_points": limit,
        "game_minutes": minutes,
        "players": [{"shirt": n, "name": "Sam", "half_points": c} for n, c in enumerate(classes)],
        "shifts": [{"seconds": seconds, "lineup": four} for four in lineups],
    }
    if absences:
        plan["absences"] = [
            {"player": player, "from_second": start, "back_at_second": end}
            for player, (start, end) in enumerate(absences)
        ]
    with open("plan.json", "w") as file:
        json.dump(plan, file)
    card = subprocess.check_output([os.environ["PROGRAM"], "plan.json", "--card"], text=True)

    heading, *sections, totals = card.split("\n\n")
    assert heading.count("\nOut: ") == len(absences), heading
    assert totals.split()[-1] == f"{4 * minutes}:00", totals
    assert len(sections) == len(lineups)
    for at, (section, four) in enumerate(zip(sections, lineups)):
        out = {
            player
            for player, (start, end) in enumerate(absences)
            if start < (at + 1) * seconds and at * seconds < end
        }
        fallbacks = re.findall(r"Lose #(\d+) Sam +-> (.*)", section)
        assert [int(lost) for lost, _ in fallbacks] == four, section
        for lost, (_, words) in zip(four, fallbacks):
            fewest = fewest_changes(classes, limit, four, lost, out)
            if fewest is None:
                assert words.startswith("NO FALLBACK"), section
                continue
            on, _, off = words.partition("also off")
            after = set(four) - {lost} - shirts(off) | shirts(on)
            total = sum(classes[player] for player in after)
            assert len(after) == 4 and lost not in after and len(shirts(on)) == fewest, section
            assert not after & out, section
            assert total <= limit and words.endswith(f"({total / 2})"), section


def random_lineups(squad_size, count):
    return [sorted(random.sample(range(squad_size), 4)) for _ in range(count)]


random.seed(1)

# A full squad in the longest game, with a shift every minute.
check([random.randint(1, 7) for _ in range(100)], 16, 999, random_lineups(100, 999))

# The slowest search: losing the 0.5 takes four changes, and millions of lineups tie.
check([1, 5, 5, 5] + [4] * 96, 16, 32, [[0, 1, 2, 3]] * 16)

# A usual squad with a shift every second, under limits that range from hopeless to easy.
for limit in range(6, 20, 2):
    check([1, 1, 2, 3, 4, 4, 4, 5, 5, 6, 6, 7], limit, 32, random_lineups(12, 1920))

# A full squad who all have an absence, and who are all out at half time.
spans = [(random.randint(0, 29000), random.randint(31000, 59940)) for _ in range(100)]
check([random.randint(1, 7) for _ in range(100)], 16, 999, random_lineups(100, 999), spans)
