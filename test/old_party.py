#!/usr/bin/env python3
"""Opens a party that an older build saved, from before names had to differ and codes grew.

old_party/ is that build's data folder. Ann hosts two Sams, with eight topics and the code below.
"""
import json
import pathlib
import re
import shutil
import urllib.error

from built_server import running, signed_in

OLD_CODE = "TBTH-MWVD"


def refusal(guest, export, **arguments):
    try:
        guest.call(export, **arguments)
    except urllib.error.HTTPError as error:
        return json.load(error)["message"]
    raise AssertionError(f"{export} was accepted")


def play_game(ann, sam, late_sam, party):
    ann.call("moves/start", party_id=party["id"], latecomer_id=party["guests"][2]["id"])
    move = {"party_id": party["id"], "number": 1, "round_number": 1}
    for insider in ann, sam:
        insider.call("moves/pick", **move, choice=0)

    elephant = sam.call("games/latest", party_id=party["id"])["elephant"]
    late_sam.call("moves/guess", **move, candidate=elephant)
    board = ann.call("scores/board", party_id=party["id"])
    assert list(board["peanuts_by_guest"].values()) == [10, 10, 10]


shutil.copytree(pathlib.Path(__file__).with_suffix(""), "data")
with running():
    ann, sam, other_sam = signed_in("ann"), signed_in("sam1"), signed_in("sam2")
    party_id = ann.call("parties/mine")[0]["id"]
    party = ann.call("parties/show", id=party_id)
    assert [guest["name"] for guest in party["guests"]] == ["Ann", "Sam", "Sam"]
    play_game(ann, sam, other_sam, party)

    for guest in sam, other_sam:
        assert guest.call("guests/invitation", code=OLD_CODE)["is_accepted"]
        assert guest.call("guests/join", code=OLD_CODE) == party_id

    # Sharing a name here doesn't keep a Sam out of a party that has none.
    brunch = ann.call("parties/show", id=ann.call("parties/create", name="Brunch"))
    assert sam.call("guests/join", code=brunch["code"]) == brunch["id"]
    assert "taken at Brunch" in refusal(other_sam, "guests/join", code=brunch["code"])

    sam.call("account/rename", name={"was": "Sam", "now": "Sam"})
    assert "taken at Supper" in refusal(sam, "account/rename", name={"was": "Sam", "now": "SAM"})
    sam.call("account/rename", name={"was": "Sam", "now": "Sam B"})
    ann.call("parties/change_code", id=party_id)
    party = other_sam.call("parties/show", id=party_id)
    assert [guest["name"] for guest in party["guests"]] == ["Ann", "Sam B", "Sam"]
    assert re.fullmatch("[A-Z]{12}", party["code"].replace("-", ""))
    assert "No party has that code" in refusal(sam, "guests/invitation", code=OLD_CODE)
