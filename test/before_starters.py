#!/usr/bin/env python3
"""Opens a party that an older build saved, from before topics had starters of their own.

before_starters/ is that build's data folder. Ann hosts Bo and Cy, with the Dinner party's twelve
topics. Cy is late for a finished game, and for one that's in round 2.
"""
import pathlib
import shutil

from built_server import running, signed_in

TOUPEE = "Martin's new toupee"

# The finished game's one round, as the older build showed it to Ann.
OLD_ROUND = {
    "number": 1,
    "starters": [
        "Could I have the Wi-Fi password?",
        "Read any good books?",
        "Is it ever all right to lie?",
        "Which way is the bathroom?",
    ],
    "my_pick": 0,
    "tallies": [{"votes": votes, "is_neglected": votes == 0} for votes in (1, 0, 1, 0)],
}


def starters_by_topic(ann, party_id):
    pool = ann.call("topics/pool", party_id=party_id)
    return {topic["text"]: topic["starters"] for topic in pool}


def finish_second_game(ann, bo, cy, party_id):
    for round_number in range(2, 7):
        move = {"party_id": party_id, "number": 2, "round_number": round_number}
        for insider in ann, bo:
            insider.call("moves/pick", **move, choice=0)
        if round_number < 6:
            cy.call("moves/ask_for_more", **move)

    cy.call("moves/guess", **move, candidate=0)
    return cy.call("games/latest", party_id=party_id)


shutil.copytree(pathlib.Path(__file__).with_suffix(""), "data")
with running():
    ann, bo, cy = signed_in("ann"), signed_in("bo"), signed_in("cy")
    party_id = ann.call("parties/mine")[0]["id"]
    old_pool = starters_by_topic(ann, party_id)
    assert list(old_pool.values()) == [[]] * 12

    ann.call("topics/change_starters", party_id=party_id, topic=TOUPEE, added=["Hats!"], removed=[])
    ann.call("topics/add_pack", party_id=party_id, pack="dinner_party")

# The log now has rows of both kinds.
with running():
    pool = starters_by_topic(ann, party_id)
    assert list(pool) == list(old_pool) and pool[TOUPEE] == ["Hats!"]
    assert [len(starters) for topic, starters in pool.items() if topic != TOUPEE] == [3] * 11

    rounds = finish_second_game(ann, bo, cy, party_id)["rounds"]
    dealt = {starter for played in rounds for starter in played["starters"]}
    assert len(dealt) == 24 and not any(dealt & set(starters) for starters in pool.values())
    assert [played["owners"] for played in rounds] == [[[]] * 4] * 6

    finished = ann.call("games/show", party_id=party_id, number=1)
    assert finished["rounds"] == [{**OLD_ROUND, "owners": [[]] * 4}]
    assert finished["candidates"][finished["elephant"]] == "Lee is out on bail"

    cy_id = ann.call("parties/show", id=party_id)["guests"][2]["id"]
    ann.call("moves/start", party_id=party_id, latecomer_id=cy_id)
    started = cy.call("games/latest", party_id=party_id)
    own = {starter for candidate in started["candidates"] for starter in pool[candidate]}
    assert set(started["rounds"][0]["starters"]) <= own
