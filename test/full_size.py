#!/usr/bin/env python3
"""Runs the built server with the longest chain. Eight players publish at once, about as many shapes
as they're allowed, and the family is then compared with a plain model that works from coordinates.
That model also makes the pivots and pulls, up to 300 for a shape, which the server has to agree with.
"""
import json
import random
import time
import urllib.error
from collections import Counter
from concurrent.futures import ThreadPoolExecutor

from built_server import running, signed_in

CHAIN = "WWOWWOOWWOOWWWWWOOOOOOOOOOWWWWWWOOWWOOWWOWWOOOOO"
PLAYERS = [f"player{number}" for number in range(8)]
SHAPES_EACH = 200
COMPASS = "ESWN"
SWINGS = {"clockwise": 1j, "counterclockwise": -1j}
PULLS = {"northwest": -1 - 1j, "northeast": 1 - 1j, "southwest": -1 + 1j, "southeast": 1 + 1j}


def cells_of(path):
    cells = [0j]
    for letter in path:
        cells.append(cells[-1] + 1j ** COMPASS.index(letter))
    return cells


def contacts_of(path):
    oily = [(i, cell) for i, cell in enumerate(cells_of(path)) if CHAIN[i] == "O"]
    return sum(j > i + 1 and abs(a - b) == 1 for i, a in oily for j, b in oily)


def copies_of(path):
    cells = cells_of(path)
    sides = [cells, [cell.conjugate() for cell in cells]]
    return frozenset(tuple(cell * 1j**turns for cell in side) for side in sides for turns in range(4))


def turned(path, turns):
    return "".join(COMPASS[(COMPASS.index(letter) + turns) % 4] for letter in path)


def path_of(cells):
    return "".join(COMPASS[[1, 1j, -1, -1j].index(b - a)] for a, b in zip(cells, cells[1:]))


def swung(cells, bead, way):
    """Turns the shorter arm, past the other if it would lie along that. None if it can't be done."""
    if not 0 < bead < len(cells) - 1:
        return None
    if bead < len(cells) // 2:
        moved = swung(cells[::-1], len(cells) - 1 - bead, way)
        return moved and moved[::-1]
    hinge, turn = cells[bead], SWINGS[way]
    if hinge + (cells[bead + 1] - hinge) * turn == cells[bead - 1]:
        turn = -1
    moved = cells[:bead] + [hinge + (cell - hinge) * turn for cell in cells[bead:]]
    return moved if len(set(moved)) == len(moved) else None


def pulled(cells, bead, way):
    """Follows the words of NOTES.md. None if the pull is refused."""
    goal, moved = cells[bead] + PULLS[way], list(cells)
    neighbors = [i for i in (bead - 1, bead + 1) if 0 <= i < len(cells)]
    beside = [i for i in neighbors if abs(cells[i] - goal) == 1]
    if goal in cells or not beside:
        return None
    moved[bead] = goal
    if beside == neighbors:
        return moved
    corner, onward = cells[bead] + goal - cells[beside[0]], bead - beside[0]
    if corner in cells:
        return None
    moved[bead + onward], i = corner, bead + 2 * onward
    while 0 <= i < len(cells) and abs(cells[i] - moved[i - onward]) != 1:
        moved[i], i = cells[i - 2 * onward], i + onward
    return moved


def folded(path, count, rng):
    """Makes this many moves at random, and returns the new path and the moves."""
    cells, moves = cells_of(path), []
    while len(moves) < count:
        bead, way = rng.randrange(len(cells)), rng.choice([*SWINGS, *PULLS])
        kind, make = ("pivot", swung) if way in SWINGS else ("pull", pulled)
        if moved := make(cells, bead, way):
            cells = moved
            moves.append({kind: [bead, way]})
    return path_of(cells), moves


def publish(player, puzzle_id, parent, path, **moves):
    """Returns the new shape's number, or None if it's refused as a copy."""
    try:
        reply = player.call("shapes/publish", puzzle_id=puzzle_id, parent=parent, path=path, **moves)
        return reply["number"]
    except urllib.error.HTTPError as refusal:
        message = json.load(refusal)["message"]
        assert "already found this" in message or "straight chain" in message, message


def play(player, seed, puzzle_id, known):
    """Builds on recent shapes of anyone's. Returns the shapes that this player was awarded."""
    rng, awarded = random.Random(seed), []
    while len(awarded) < SHAPES_EACH:
        _, parent, parent_path = max(rng.choices(known[-100:], k=4))
        path, moves = folded(parent_path, 300 if len(awarded) % 20 == 19 else rng.randint(1, 3), rng)
        moves = [] if len(awarded) % 4 == 0 else moves
        if number := publish(player, puzzle_id, parent, path, moves=moves):
            assert player.call("families/moves", puzzle_id=puzzle_id, number=number) == moves
            known.append((contacts_of(path), number, path))
            awarded.append((number, parent, path))
            mirrored = path.translate(str.maketrans("NS", "SN"))
            assert publish(player, puzzle_id, parent, turned(mirrored, rng.randrange(4))) is None
    return awarded


def expected_points(shapes, best):
    """Each contact's point goes to the first shape that had that many."""
    levels = range(1, shapes[best]["contacts"] + 1)
    return Counter(next(s["finder"] for s in shapes if s["contacts"] >= level) for level in levels)


def ranked(standings, tie_break):
    """The rows by points, stepping stones and records, and then by `tie_break`."""
    return sorted(
        standings, key=lambda row: (-row["points"], -row["stepping_stones"], -row["records"], tie_break(row))
    )


def check(family, awarded):
    shapes = family["shapes"]
    assert len(shapes) == 1 + len(PLAYERS) * SHAPES_EACH
    for name, found in zip(PLAYERS, awarded):
        for number, parent, path in found:
            shape = shapes[number]
            assert (shape["finder"], shape["parent"], shape["path"]) == (name, parent, path)

    counts = [contacts_of(shape["path"]) for shape in shapes]
    assert [shape["contacts"] for shape in shapes] == counts
    assert len({copies_of(shape["path"]) for shape in shapes}) == len(shapes)
    assert family["best"] == counts.index(max(counts))
    points = {row["name"]: row["points"] for row in family["standings"] if row["points"]}
    assert points == expected_points(shapes, family["best"])
    assert sum(step["points"] for step in family["steps"] + family["off_road"]) == max(counts)


def run(server):
    admin = signed_in("admin")
    puzzle_id = admin.call("puzzles/post", chain=CHAIN, details={"title": "Long"}, run="open_ended")
    players = [server.joined(name) for name in PLAYERS]
    known = [(0, 0, "E" * (len(CHAIN) - 1))]
    with ThreadPoolExecutor(len(players)) as pool:
        awarded = list(pool.map(lambda i: play(players[i], i, puzzle_id, known), range(len(players))))

    began = time.monotonic()
    family = admin.call("families/of_puzzle", puzzle_id=puzzle_id)
    print(f"read {len(family['shapes'])} shapes in {time.monotonic() - began:.3f} s")
    check(family, awarded)

    # Players who are level go by their first shapes in a puzzle, and by their accounts' ids overall.
    standings, finders = family["standings"], [shape["finder"] for shape in family["shapes"]]
    assert standings == ranked(standings, lambda row: finders.index(row["name"]))
    assert admin.call("standings/overall") == ranked(standings, lambda row: row["player_id"])


with running() as server:
    run(server)
