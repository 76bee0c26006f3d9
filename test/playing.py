"""Playing a game on the built server, one move at a time."""
from concurrent.futures import ThreadPoolExecutor

LAST_ROUND = 6


def guest_list(guest, party_id):
    return guest.call("parties/show", id=party_id)["guests"]


def id_of(guest, party_id):
    return next(listed["id"] for listed in guest_list(guest, party_id) if listed["is_me"])


def totals(guest, party_id):
    """Returns each guest's peanuts, in the order that they arrived."""
    by_id = guest.call("scores/board", party_id=party_id)["peanuts_by_guest"]
    ids = [listed["id"] for listed in guest_list(guest, party_id)]
    assert sorted(by_id) == sorted(ids)
    return [by_id[id] for id in ids]


class Game:
    """A party's latest game, from the round that it's in."""

    def __init__(self, party_id, latecomer, insiders):
        self.party_id, self.latecomer, self.insiders = party_id, latecomer, list(insiders)
        seen = self.seen_by(latecomer)
        self.number, self.round_number = seen["number"], len(seen["rounds"])

    @classmethod
    def start(cls, host, party_id, latecomer, insiders):
        host.call("moves/start", party_id=party_id, latecomer_id=id_of(latecomer, party_id))
        return cls(party_id, latecomer, insiders)

    def seen_by(self, guest):
        return guest.call("games/latest", party_id=self.party_id)

    def move(self, guest, name, **arguments):
        game = {"party_id": self.party_id, "number": self.number}
        guest.call(f"moves/{name}", **game, round_number=self.round_number, **arguments)

    def pick(self, choices=None):
        """Has the insiders pick at the same time. By default, each takes the first starter."""
        choices = choices or [0] * len(self.insiders)
        with ThreadPoolExecutor(len(self.insiders)) as pool:
            list(pool.map(lambda who, i: self.move(who, "pick", choice=i), self.insiders, choices))

    def play_every_round(self, play_round=pick):
        """Plays the rounds that are left, and stops before the guess."""
        play_round(self)
        while self.round_number < LAST_ROUND:
            self.move(self.latecomer, "ask_for_more")
            self.round_number += 1
            play_round(self)

    def go_on_without(self, host, insider):
        self.move(host, "go_on_without", insider_id=id_of(insider, self.party_id))
        self.insiders.remove(insider)

    def guess_right(self):
        self.move(self.latecomer, "guess", candidate=self.seen_by(self.insiders[0])["elephant"])
