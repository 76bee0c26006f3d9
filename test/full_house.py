#!/usr/bin/env python3
"""Plays the largest party on the built server: 12 guests, 60 long topics and 40 six-round games.

The insiders pick at the same time, and every tally and score is compared with one counted here.
"""
import http.cookiejar
import json
import os
import random
import subprocess
import time
import urllib.request
import uuid
from concurrent.futures import ThreadPoolExecutor

URL = os.environ["URL"]
GAMES, ROUNDS = 40, 6


class Guest:
    def __init__(self, name):
        cookies = urllib.request.HTTPCookieProcessor(http.cookiejar.CookieJar())
        self.browser = urllib.request.build_opener(cookies)
        self.call("account/join", name=name, username=name, password="a-long-password")

    def call(self, export, **arguments):
        headers = {
            "Content-Type": "application/json",
            "Idempotency-Key": str(uuid.uuid4()),
            "Origin": URL,
        }
        body = json.dumps(arguments).encode()
        request = urllib.request.Request(f"{URL}/_calls/{export}", body, headers)
        with self.browser.open(request, timeout=30) as reply:
            return json.load(reply)


def wait_for_server():
    for _ in range(300):
        try:
            return urllib.request.urlopen(f"{URL}/healthz", timeout=5).close()
        except OSError:
            time.sleep(0.1)
    raise SystemExit("the server didn't start")


def play_round(latecomer, insiders, move):
    choices = [random.randrange(4) for _ in insiders]
    with ThreadPoolExecutor(len(insiders)) as pool:
        list(pool.map(lambda guest, i: guest.call("moves/pick", **move, choice=i), insiders, choices))

    seen = latecomer.call("games/latest", party_id=move["party_id"])
    votes = [choices.count(choice) for choice in range(4)]
    assert seen.get("elephant") is None
    assert seen["rounds"][-1]["tallies"] == [
        {"votes": count, "is_neglected": count == min(votes)} for count in votes
    ]


def play_game(latecomer, insiders, party_id, number):
    for round_number in range(1, ROUNDS + 1):
        move = {"party_id": party_id, "number": number, "round_number": round_number}
        play_round(latecomer, insiders, move)
        if round_number < ROUNDS:
            latecomer.call("moves/ask_for_more", **move)

    elephant = insiders[0].call("games/latest", party_id=party_id)["elephant"]
    latecomer.call("moves/guess", **move, candidate=elephant)


def play_party():
    guests = [Guest(f"guest{i}") for i in range(12)]
    host = guests[0]
    party_id = host.call("parties/create", name="Full house")
    topics = [f"{i:02}" + "🐘" * 78 for i in range(60)]
    host.call("topics/change", party_id=party_id, added=topics, removed=[])
    code = host.call("parties/show", id=party_id)["code"]
    for guest in guests[1:]:
        guest.call("guests/join", code=code)

    ids = [guest["id"] for guest in host.call("parties/show", id=party_id)["guests"]]
    for number in range(1, GAMES + 1):
        late = number % len(guests)
        host.call("moves/start", party_id=party_id, latecomer_id=ids[late])
        play_game(guests[late], guests[:late] + guests[late + 1 :], party_id, number)

    board = host.call("scores/board", party_id=party_id)
    assert board["peanuts_by_guest"] == {id: GAMES for id in ids}
    assert len({game["elephant"] for game in board["results"]}) == GAMES


server = subprocess.Popen([os.environ["PROGRAM"]], stderr=subprocess.DEVNULL)
try:
    wait_for_server()
    play_party()
finally:
    server.terminate()
    server.wait()
