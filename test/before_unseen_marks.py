#!/usr/bin/env python3
"""Opens a party that an older build saved, from before invisible marks were refused or ignored.

before_unseen_marks/ is that build's data folder. Ann hosts the guests below, with the topics below.
The first topic has a starter with and without a joiner, and one with nothing visible.
"""
from built_server import older_party
from playing import Game, guest_list, totals

NAMES = {"bo": "Bo", "joined-bo": "Bo\u200d", "backwards-bo": "\u202eoB", "nobody": "\u3164"}
TOPICS = ["The ex", "The ex\u200d", "\u3164", "\0", "E", "F", "G", "H"]

with older_party(__file__, "ann", *NAMES) as (party_id, ann, *guests):
    assert [guest["name"] for guest in guest_list(ann, party_id)] == ["Ann", *NAMES.values()]

    game = Game.start(ann, party_id, latecomer=ann, insiders=guests)
    game.play_every_round()
    seen = game.seen_by(guests[0])
    assert sorted(seen["candidates"]) == sorted(TOPICS)
    dealt = [starter for played in seen["rounds"] for starter in played["starters"]]
    assert sum(starter.startswith("Tea?") for starter in dealt) == 1
    game.guess_right()
    assert totals(ann, party_id) == [1] * 5

    # Keeping a name isn't taking a new one.
    for number, (guest, name) in enumerate(zip(guests, NAMES.values())):
        guest.call("account/rename", name={"was": name, "now": name})
        guest.call("account/rename", name={"was": name, "now": f"Guest {number}"})

    ann.call("topics/change", party_id=party_id, added=["Pear"], removed=["\0"])
    pool = ann.call("topics/pool", party_id=party_id)
    assert [topic["text"] for topic in pool] == TOPICS[:3] + TOPICS[4:] + ["Pear"]
