// The host's choice of latecomer.
import random
import random { Rng }
import sim
import test_tabs { BrowserTab }
import server/scenarios { wait }
import ../guests
import ../main { play }
import ../moves { ready_party, seen_by, start_game }
import ../parties { Gathering }
import ../scores { finish_game }
import ../topics { lettered_party }
import ./helpers { at_party }

with scenarios, test_tabs

fn expect_listed(tab: BrowserTab, party: Gathering, name: Str) {
  expect (name, tab.value("Who's late?")) == (name, party.guest(name).id)
}

test "the host chooses another latecomer" {
  play(() => {
    party = ready_party()
    tab = party.ann.open_tab("/parties/{party.id}")
    tab.type("Who's late?", "Ann")
    tab.click("Start the game")
    expect tab.is_visible("You're late")
  })
}

test "her choice lasts through changes of tab, until its game starts or they sit out" {
  play(() => {
    party = ready_party()
    di = party.new_guest("Di")
    tab = at_party(party.ann, party)
    expect_listed(tab, party, "Di")
    tab.type("Who's late?", "Bo")
    for title in ["Topics", "Guests", "Scores", "Game"] { tab.click(title) }
    expect_listed(tab, party, "Bo")
    tab.click("Start the game")
    expect seen_by(party.ann, party).latecomer == "Bo"

    finish_game(party, party.bo, [copy party.ann, copy party.cy, di], 1, true)
    wait(2s)
    expect_listed(tab, party, "Di")
    tab.type("Who's late?", "Cy")
    for control in ["Guests", "Options for Cy", "Sit out from the next game", "Game"] {
      tab.click(control)
    }

    expect_listed(tab, party, "Di")
  })
}

test "a reload forgets her choice" {
  play(() => {
    party = lettered_party()
    tab = at_party(party.ann, party)
    tab.type("Who's late?", "Bo")
    expect_listed(tab, party, "Bo")
    tab.reload()
    expect_listed(tab, party, "Cy")
    tab.click("Start the game")
    expect seen_by(party.ann, party).latecomer == "Cy"
  })
}

// ## Anything between the choice and the start

// Ann hosts two parties, with the same guests. Her page is only loaded once.
data Hosted { party: Gathering, title: Text, chosen: Text? = none }

fn Hosted.go_to(self, tab: BrowserTab) {
  for link in ["Don't Mention the Elephant", copy @title] { tab.click(link) }
}

fn Hosted.expected_id(self) -> Text {
  if @chosen is some(name) { return @party.guest(name).id }
  @party.ann.send(Server.scores.board(@party.id)).next_latecomer_id else panic("some are playing")
}

fn Hosted.take_step(edit self, tab: BrowserTab, edit rng: Rng) {
  (party, name) = (copy @party, ["Ann", "Bo", "Cy", "Di"][rng.below(4)])
  id = party.guest(name).id
  match rng.below(6) {
    0..=2 => if id != tab.value("Who's late?") {
      tab.type("Who's late?", name)
      @chosen = name
    }
    3..=4 => {
      tab.click(["Game", "Guests", "Topics", "Scores"][rng.below(4)])
      for is_out in [true, false] {
        party.ann.send(Server.guests.set_sitting_out(party.id, id, is_out))
        wait(2s)
      }

      if @chosen == name { @chosen = none }
      tab.click("Game")
    }
    else => {
      // She starts it on another device.
      tab.click("How to play")
      start_game(party, name)
      party.ann.send(Server.moves.call_off(party.id, seen_by(party.ann, party).number))
      @chosen = none
      @go_to(tab)
    }
  }
}

test "whatever happens, the latecomer is her choice for that game, or else the usual offer" (
  seed: sim.Seed,
) {
  set_time_limit(2m)
  play(() => {
    supper = ready_party()
    di = supper.new_guest("Di")
    id = supper.ann.send(Server.parties.create("Brunch"))
    brunch = Gathering { ..supper, id, code: supper.ann.send(Server.parties.show(id)).code }
    brunch.ann.send(Server.topics.add_pack(id, :office))
    for guest in [copy brunch.bo, copy brunch.cy, di] {
      _ = guest.send(Server.guests.join(brunch.code))
    }

    tab = at_party(supper.ann, supper)
    var both = [
      Hosted { party: supper, title: "Supper" },
      Hosted { party: brunch, title: "Brunch" },
    ]
    var rng = random.new(seed), here = 0
    for _ in 0..8 {
      both[here].take_step(tab, edit rng)
      if rng.chance(0.4) {
        here = rng.below(2)
        both[here].go_to(tab)
      }

      expect tab.value("Who's late?") == both[here].expected_id()
    }

    (party, expected_id) = (both[here].party, both[here].expected_id())
    tab.click("Start the game")
    expect party.guest(seen_by(party.ann, party).latecomer).id == expected_id
  })
}
