#!/usr/bin/env python3
"""Starts the built server on first_release_data/, which was saved while points went by the line of
parents and names could be shared. Hana's puzzle has these shapes:

    start ┬─ 1 Ann (2 contacts)
          └─ 2 Cy (1) ── 3 Cy (2) ── 4 Bo (3)

Another player, other-ann@example.com, is named "ANN".
"""
import json
import urllib.error
from pathlib import Path

from built_server import running, signed_in

SAVED = Path(__file__).parent / "first_release_data"


def may_become(player, name):
    try:
        player.call("account/rename", change={"was": player.call("account/my_name"), "now": name})
    except urllib.error.HTTPError as refusal:
        assert "That name is taken" in json.load(refusal)["message"]
        return False
    return True


def figures(standings):
    return [(row["place"], row["name"], row["points"], row["stepping_stones"]) for row in standings]


def run():
    admin, hana, ann, other_ann, bo = map(signed_in, ["admin", "hana", "ann", "other-ann", "bo"])
    puzzle_id = ann.call("puzzles/list")[0]["id"]
    family = ann.call("families/of_puzzle", puzzle_id=puzzle_id)
    assert [(step["number"], step["points"]) for step in family["steps"]] == [(2, 0), (3, 0), (4, 1)]
    assert [(step["number"], step["points"]) for step in family["off_road"]] == [(1, 2)]
    for standings in [family["standings"], ann.call("standings/overall")]:
        assert figures(standings) == [(1, "Ann", 2, 0), (2, "Bo", 1, 0), (3, "Cy", 0, 2)]

    # No saved shape has moves, and one that's folded from them keeps its own.
    assert not any(ann.call("families/moves", puzzle_id=puzzle_id, number=n) for n in range(5))
    assert family["shapes"][4]["path"] == "EEEESWWW"
    moves = [{"pull": [8, "southeast"]}]
    bo.call("shapes/publish", puzzle_id=puzzle_id, parent=4, path="EEEESWWS", moves=moves)
    assert ann.call("families/moves", puzzle_id=puzzle_id, number=5) == moves

    # The puzzle is hosted by whoever posted it, and a hand-over changes just that.
    puzzle, overall = ann.call("puzzles/one", id=puzzle_id), ann.call("standings/overall")
    assert puzzle["host"] == family["shapes"][0]["finder"] == "Hana"
    bo_id = next(it["id"] for it in admin.call("people/list") if it["name"] == "Bo")
    admin.call("people/set_role", id=bo_id, role="host")
    seen = hana.call("hosting/succession", id=puzzle_id)["tenure"]
    hana.call("hosting/hand_over", seen=seen, new_host_id=bo_id)
    assert bo.call("hosting/managed", id=puzzle_id) == puzzle | {"host": "Bo"}
    assert not hana.call("puzzles/may_manage", id=puzzle_id)
    assert ann.call("standings/overall") == overall

    # Both Anns keep their name and play, and it's taken until both have given it up.
    assert [player.call("account/my_name") for player in [ann, other_ann]] == ["Ann", "ANN"]
    other_ann.call("shapes/publish", puzzle_id=puzzle_id, parent=4, path="EESSWWNE")
    assert (2, "ANN", 1, 0) in figures(ann.call("standings/overall"))
    assert may_become(ann, "Ann") and may_become(other_ann, "A N N") and not may_become(bo, "Ann")
    other_id = next(it["id"] for it in admin.call("people/list") if it["name"] == "A N N")
    admin.call("people/rename", id=other_id, change={"was": "A N N", "now": "Di"})
    assert not may_become(other_ann, "ANN") and not may_become(bo, "Ann")
    assert may_become(ann, "Annie") and may_become(bo, "Ann")


with running(SAVED):
    run()
