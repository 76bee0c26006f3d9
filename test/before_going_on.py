#!/usr/bin/env python3
"""Opens a party that an older build saved, from before a game could go on without someone.

before_going_on/ is that build's data folder. Ann hosts Bo, Cy, Di and Ed. Cy is late for a game
that was won in round 1, and for one in whose second round only Ann has picked.
"""
import pathlib
import shutil

from built_server import running, signed_in


def votes(game):
    return [[tally["votes"] for tally in played["tallies"]] for played in game["rounds"]]


shutil.copytree(pathlib.Path(__file__).with_suffix(""), "data")
with running():
    ann, bo, cy, di = (signed_in(name) for name in ("ann", "bo", "cy", "di"))
    party_id = ann.call("parties/mine")[0]["id"]
    ids = [guest["id"] for guest in ann.call("parties/show", id=party_id)["guests"]]
    move = {"party_id": party_id, "number": 2, "round_number": 2}
    ann.call("moves/go_on_without", **move, insider_id=ids[4])

# The log now has rows of both kinds.
with running():
    bo.call("moves/pick", **move, choice=1)
    di.call("moves/pick", **move, choice=2)
    cy.call("moves/guess", **move, candidate=bo.call("games/latest", party_id=party_id)["elephant"])

    first, second = (cy.call("games/show", party_id=party_id, number=number) for number in (1, 2))
    assert votes(first) == [[2, 1, 1, 0]] and first["absentees"] == []
    assert votes(second) == [[1, 1, 1, 1], [1, 1, 1, 0]]
    assert [(gone["name"], gone["from_round"]) for gone in second["absentees"]] == [("Ed", 2)]

    totals = cy.call("scores/board", party_id=party_id)["peanuts_by_guest"]
    assert [totals[id] for id in ids] == [17, 17, 17, 17, 10]
