#!/usr/bin/env python3
"""Plays the largest party on the built server: 12 guests, 60 long topics and 40 six-round games.

Each topic has three long starters. The insiders pick at the same time, and every tally, score and
look back is compared with one worked out here. One more game goes on without nine of its insiders.
"""
import random

from built_server import Guest, running
from playing import Game, guest_list, totals

GAMES = 40


def signed_up(name):
    guest = Guest()
    guest.call("account/join", name=name, username=name, password="a-long-password")
    return guest


def starters_of(topic):
    return [topic[:-1] + mark for mark in "🥇🥈🥉"]


def play_round(game):
    """Returns the tallies."""
    choices = [random.randrange(4) for _ in game.insiders]
    game.pick(choices)

    seen = game.seen_by(game.latecomer)
    votes = [choices.count(choice) for choice in range(4)]
    tallies = [{"votes": count, "is_neglected": count == min(votes)} for count in votes]
    assert seen.get("elephant") is None and seen["rounds"][-1]["tallies"] == tallies
    return tallies


def play_game(game):
    game.play_every_round(play_round)
    game.guess_right()

    seen = game.seen_by(game.latecomer)
    named = {
        starter: [seen["candidates"][owner] for owner in owners]
        for played in seen["rounds"]
        for starter, owners in zip(played["starters"], played["owners"])
    }
    assert named == {own: [topic] for topic in seen["candidates"] for own in starters_of(topic)}


def play_dwindling_game(guests, party_id):
    host, ids = guests[0], [listed["id"] for listed in guest_list(guests[0], party_id)]
    tallies, absences = [], []

    def lose_some_and_play(game):
        for _ in range([0, 1, 2, 3, 2, 1][game.round_number - 1]):
            leaver = game.insiders[-1]
            game.go_on_without(host, leaver)
            absences.append((ids[guests.index(leaver)], game.round_number))
        tallies.append(play_round(game))

    game = Game.start(host, party_id, latecomer=host, insiders=guests[1:])
    game.play_every_round(lose_some_and_play)
    game.guess_right()

    seen = game.seen_by(guests[-1])
    assert [played["tallies"] for played in seen["rounds"]] == tallies
    assert [(gone["id"], gone["from_round"]) for gone in seen["absentees"]] == absences
    assert totals(host, party_id) == [GAMES + 1] * 3 + [GAMES] * 9


def play_party():
    guests = [signed_up(f"guest{i}") for i in range(12)]
    host = guests[0]
    party_id = host.call("parties/create", name="Full house")
    topics = [f"{i:02}" + "🐘" * 78 for i in range(60)]
    host.call("topics/change", party_id=party_id, added=topics, removed=[])
    for topic in topics:
        added = starters_of(topic)
        host.call("topics/change_starters", party_id=party_id, topic=topic, added=added, removed=[])

    code = host.call("parties/show", id=party_id)["code"]
    for guest in guests[1:]:
        guest.call("guests/join", code=code)

    for number in range(1, GAMES + 1):
        latecomer = guests[number % len(guests)]
        insiders = [guest for guest in guests if guest is not latecomer]
        play_game(Game.start(host, party_id, latecomer, insiders))

    assert totals(host, party_id) == [GAMES] * 12
    results = host.call("scores/board", party_id=party_id)["results"]
    assert len({result["elephant"] for result in results}) == GAMES
    play_dwindling_game(guests, party_id)


with running():
    play_party()
