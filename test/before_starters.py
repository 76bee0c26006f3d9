#!/usr/bin/env python3
"""Opens a party that an older build saved, from before topics had starters of their own.

before_starters/ is that build's data folder. Ann hosts Bo and Cy, with the Dinner party's twelve
topics. Cy is late for a finished game, and for one that's in round 2.
"""
from built_server import older_party, running
from playing import Game

TOUPEE = "Martin's new toupee"

# The finished game's one round, as the older build showed it to Ann.
OLD_ROUND = {
    "number": 1,
    "starters": [
        "Could I have the Wi-Fi password?",
        "Read any good books?",
        "Is it ever all right to lie?",
        "Which way is the bathroom?",
    ],
    "my_pick": 0,
    "tallies": [{"votes": votes, "is_neglected": votes == 0} for votes in (1, 0, 1, 0)],
}


def starters_by_topic(ann, party_id):
    pool = ann.call("topics/pool", party_id=party_id)
    return {topic["text"]: topic["starters"] for topic in pool}


with older_party(__file__, "ann", "bo", "cy") as (party_id, ann, bo, cy):
    old_pool = starters_by_topic(ann, party_id)
    assert list(old_pool.values()) == [[]] * 12

    ann.call("topics/change_starters", party_id=party_id, topic=TOUPEE, added=["Hats!"], removed=[])
    ann.call("topics/add_pack", party_id=party_id, pack="dinner_party")

# The log now has rows of both kinds.
with running():
    pool = starters_by_topic(ann, party_id)
    assert list(pool) == list(old_pool) and pool[TOUPEE] == ["Hats!"]
    assert [len(starters) for topic, starters in pool.items() if topic != TOUPEE] == [3] * 11

    game = Game(party_id, latecomer=cy, insiders=[ann, bo])
    assert (game.number, game.round_number) == (2, 2)
    game.play_every_round()
    game.guess_right()
    rounds = game.seen_by(cy)["rounds"]
    dealt = {starter for played in rounds for starter in played["starters"]}
    assert len(dealt) == 24 and not any(dealt & set(starters) for starters in pool.values())
    assert [played["owners"] for played in rounds] == [[[]] * 4] * 6

    finished = ann.call("games/show", party_id=party_id, number=1)
    assert finished["rounds"] == [{**OLD_ROUND, "owners": [[]] * 4}]
    assert finished["candidates"][finished["elephant"]] == "Lee is out on bail"

    started = Game.start(ann, party_id, latecomer=cy, insiders=[ann, bo]).seen_by(cy)
    own = {starter for candidate in started["candidates"] for starter in pool[candidate]}
    assert set(started["rounds"][0]["starters"]) <= own
