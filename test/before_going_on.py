#!/usr/bin/env python3
"""Opens a party that an older build saved, from before a game could go on without someone.

before_going_on/ is that build's data folder. Ann hosts Bo, Cy, Di and Ed. Cy is late for a game
that was won in round 1, and for one in whose second round only Ann has picked.
"""
from built_server import older_party, running
from playing import Game, totals


def votes(game):
    return [[tally["votes"] for tally in played["tallies"]] for played in game["rounds"]]


with older_party(__file__, "ann", "bo", "cy", "di", "ed") as (party_id, ann, bo, cy, di, ed):
    game = Game(party_id, latecomer=cy, insiders=[bo, di, ed])  # Ann's pick is in.
    game.go_on_without(ann, ed)

# The log now has rows of both kinds.
with running():
    game.pick([1, 2])
    game.guess_right()

    first, second = (cy.call("games/show", party_id=party_id, number=number) for number in (1, 2))
    assert votes(first) == [[2, 1, 1, 0]] and first["absentees"] == []
    assert votes(second) == [[1, 1, 1, 1], [1, 1, 1, 0]]
    assert [(gone["name"], gone["from_round"]) for gone in second["absentees"]] == [("Ed", 2)]
    assert totals(cy, party_id) == [17, 17, 17, 17, 10]
