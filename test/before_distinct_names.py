#!/usr/bin/env python3
"""Opens a party that an older build saved, from before names had to differ and codes grew.

before_distinct_names/ is that build's data folder. Ann hosts two Sams, with eight topics and the
code below.
"""
import json
import re
import urllib.error

from built_server import older_party
from playing import Game, guest_list, totals

OLD_CODE = "TBTH-MWVD"


def refusal(guest, export, **arguments):
    try:
        guest.call(export, **arguments)
    except urllib.error.HTTPError as error:
        return json.load(error)["message"]
    raise AssertionError(f"{export} was accepted")


with older_party(__file__, "ann", "sam1", "sam2") as (party_id, ann, sam, other_sam):
    assert [guest["name"] for guest in guest_list(ann, party_id)] == ["Ann", "Sam", "Sam"]
    game = Game.start(ann, party_id, latecomer=other_sam, insiders=[ann, sam])
    game.pick()
    game.guess_right()
    assert totals(ann, party_id) == [10, 10, 10]

    for guest in sam, other_sam:
        assert guest.call("guests/invitation", code=OLD_CODE)["is_accepted"]
        assert guest.call("guests/join", code=OLD_CODE) == party_id

    # Sharing a name here doesn't keep a Sam out of a party that has none.
    brunch = ann.call("parties/show", id=ann.call("parties/create", name="Brunch"))
    assert sam.call("guests/join", code=brunch["code"]) == brunch["id"]
    assert "taken at Brunch" in refusal(other_sam, "guests/join", code=brunch["code"])

    sam.call("account/rename", name={"was": "Sam", "now": "Sam"})
    assert "taken at Supper" in refusal(sam, "account/rename", name={"was": "Sam", "now": "SAM"})
    sam.call("account/rename", name={"was": "Sam", "now": "Sam B"})
    ann.call("parties/change_code", id=party_id)
    party = other_sam.call("parties/show", id=party_id)
    assert [guest["name"] for guest in party["guests"]] == ["Ann", "Sam B", "Sam"]
    assert re.fullmatch("[A-Z]{12}", party["code"].replace("-", ""))
    assert "No party has that code" in refusal(sam, "guests/invitation", code=OLD_CODE)
