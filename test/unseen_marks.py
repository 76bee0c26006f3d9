#!/usr/bin/env python3
"""Opens a party that an older build saved, from before invisible marks were refused or ignored.

unseen_marks/ is that build's data folder. Ann hosts the guests below, with the topics below. The
first topic has a starter with and without a joiner, and one with nothing visible.
"""
import pathlib
import shutil

from built_server import running, signed_in

NAMES = {"bo": "Bo", "joined-bo": "Bo\u200d", "backwards-bo": "\u202eoB", "nobody": "\u3164"}
TOPICS = ["The ex", "The ex\u200d", "\u3164", "\0", "E", "F", "G", "H"]


def play_game(latecomer, insiders, party_id):
    for round_number in range(1, 7):
        move = {"party_id": party_id, "number": 1, "round_number": round_number}
        for insider in insiders:
            insider.call("moves/pick", **move, choice=0)
        if round_number < 6:
            latecomer.call("moves/ask_for_more", **move)

    seen = insiders[0].call("games/latest", party_id=party_id)
    assert sorted(seen["candidates"]) == sorted(TOPICS)
    assert sum(starter.startswith("Tea?") for it in seen["rounds"] for starter in it["starters"]) == 1
    latecomer.call("moves/guess", **move, candidate=seen["elephant"])


shutil.copytree(pathlib.Path(__file__).with_suffix(""), "data")
with running():
    ann, guests = signed_in("ann"), [signed_in(username) for username in NAMES]
    party_id = ann.call("parties/mine")[0]["id"]
    listed = ann.call("parties/show", id=party_id)["guests"]
    assert [guest["name"] for guest in listed] == ["Ann", *NAMES.values()]

    ann.call("moves/start", party_id=party_id, latecomer_id=listed[0]["id"])
    play_game(ann, guests, party_id)
    assert list(ann.call("scores/board", party_id=party_id)["peanuts_by_guest"].values()) == [1] * 5

    # Keeping a name isn't taking a new one.
    for number, (guest, name) in enumerate(zip(guests, NAMES.values())):
        guest.call("account/rename", name={"was": name, "now": name})
        guest.call("account/rename", name={"was": name, "now": f"Guest {number}"})

    ann.call("topics/change", party_id=party_id, added=["Pear"], removed=["\0"])
    pool = ann.call("topics/pool", party_id=party_id)
    assert [topic["text"] for topic in pool] == TOPICS[:3] + TOPICS[4:] + ["Pear"]
