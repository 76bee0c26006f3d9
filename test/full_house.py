#!/usr/bin/env python3
"""Plays the largest party on the built server: 12 guests, 60 long topics and 40 six-round games.

Each topic has three long starters. The insiders pick at the same time, and every tally, score and
look back is compared with one worked out here. One more game goes on without nine of its insiders.
"""
import random
from concurrent.futures import ThreadPoolExecutor

from built_server import Guest, running

GAMES, ROUNDS = 40, 6


def joined(name):
    guest = Guest()
    guest.call("account/join", name=name, username=name, password="a-long-password")
    return guest


def starters_of(topic):
    return [topic[:-1] + mark for mark in "🥇🥈🥉"]


def play_round(latecomer, insiders, move):
    choices = [random.randrange(4) for _ in insiders]
    with ThreadPoolExecutor(len(insiders)) as pool:
        list(pool.map(lambda guest, i: guest.call("moves/pick", **move, choice=i), insiders, choices))

    seen = latecomer.call("games/latest", party_id=move["party_id"])
    votes = [choices.count(choice) for choice in range(4)]
    assert seen.get("elephant") is None
    assert seen["rounds"][-1]["tallies"] == [
        {"votes": count, "is_neglected": count == min(votes)} for count in votes
    ]


def play_game(latecomer, insiders, party_id, number):
    for round_number in range(1, ROUNDS + 1):
        move = {"party_id": party_id, "number": number, "round_number": round_number}
        play_round(latecomer, insiders, move)
        if round_number < ROUNDS:
            latecomer.call("moves/ask_for_more", **move)

    elephant = insiders[0].call("games/latest", party_id=party_id)["elephant"]
    latecomer.call("moves/guess", **move, candidate=elephant)

    seen = latecomer.call("games/latest", party_id=party_id)
    named = {
        starter: [seen["candidates"][owner] for owner in owners]
        for played in seen["rounds"]
        for starter, owners in zip(played["starters"], played["owners"])
    }
    assert named == {own: [topic] for topic in seen["candidates"] for own in starters_of(topic)}


def play_dwindling_game(guests, ids, party_id):
    host, number = guests[0], GAMES + 1
    host.call("moves/start", party_id=party_id, latecomer_id=ids[0])
    tallies, absences, present = [], [], len(guests)
    for round_number, leaver_count in enumerate([0, 1, 2, 3, 2, 1], start=1):
        move = {"party_id": party_id, "number": number, "round_number": round_number}
        for _ in range(leaver_count):
            present -= 1
            host.call("moves/go_on_without", **move, insider_id=ids[present])
            absences.append((ids[present], round_number))

        play_round(host, guests[1:present], move)
        tallies.append(host.call("games/latest", party_id=party_id)["rounds"][-1]["tallies"])
        if round_number < ROUNDS:
            host.call("moves/ask_for_more", **move)

    elephant = guests[1].call("games/latest", party_id=party_id)["elephant"]
    host.call("moves/guess", **move, candidate=elephant)
    seen = guests[-1].call("games/latest", party_id=party_id)
    assert [played["tallies"] for played in seen["rounds"]] == tallies
    assert [(gone["id"], gone["from_round"]) for gone in seen["absentees"]] == absences

    totals = host.call("scores/board", party_id=party_id)["peanuts_by_guest"]
    assert [totals[id] for id in ids] == [GAMES + 1] * 3 + [GAMES] * 9


def play_party():
    guests = [joined(f"guest{i}") for i in range(12)]
    host = guests[0]
    party_id = host.call("parties/create", name="Full house")
    topics = [f"{i:02}" + "🐘" * 78 for i in range(60)]
    host.call("topics/change", party_id=party_id, added=topics, removed=[])
    for topic in topics:
        added = starters_of(topic)
        host.call("topics/change_starters", party_id=party_id, topic=topic, added=added, removed=[])

    code = host.call("parties/show", id=party_id)["code"]
    for guest in guests[1:]:
        guest.call("guests/join", code=code)

    ids = [guest["id"] for guest in host.call("parties/show", id=party_id)["guests"]]
    for number in range(1, GAMES + 1):
        late = number % len(guests)
        host.call("moves/start", party_id=party_id, latecomer_id=ids[late])
        play_game(guests[late], guests[:late] + guests[late + 1 :], party_id, number)

    board = host.call("scores/board", party_id=party_id)
    assert board["peanuts_by_guest"] == {id: GAMES for id in ids}
    assert len({game["elephant"] for game in board["results"]}) == GAMES
    play_dwindling_game(guests, ids, party_id)


with running():
    play_party()
