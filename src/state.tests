// These tests break each rule on purpose. The mutations never do, so nothing else would notice if a
// rule were weakened or removed.

import ./game { Absence, after_rounds, game_of_five, new_game }
import ./round { Round }

const seat = Seat { joined_at: Moment.epoch() }

fn party_of(host_id: Str) -> Party {
  Party {
    name: "Supper",
    host_id,
    code: "code-{host_id}",
    topics: List.filled_by(8, i => Topic { text: TopicText("Topic {i}") }),
  }
}

// Ann hosts party "p", and Bo and Cy are her guests. Di has an account.
pub fn supper() -> State {
  var db = State {}
  db.parties.insert("p", party_of("ann"))
  for id in ["ann", "bo", "cy", "di"] { db.names.insert(id, id) }
  for id in ["ann", "bo", "cy"] { db.seats.insert(("p", id), seat) }
  db
}

fn is_allowed(user_id: Str, before: State, make_edit: fn(edit State)) -> Bool {
  var after = copy before, tx = saved_state.fake_tx(user_id, Moment.epoch())
  make_edit(edit after)
  saved_state.run_rules(before, after, edit tx)
  tx.broken_rule is none
}

test "nobody sets someone else's name" {
  expect is_allowed("bo", supper(), db => db.names.put("bo", "Bo"))
  expect not is_allowed("ann", supper(), db => db.names.put("bo", "Bo"))
}

test "a new name is visible, and disturbs no other text" {
  name = UserName(each("\u{200e}", "\u{202e}oB", "One\nTwo", "Bo\u{0}"))
  expect not is_allowed("bo", supper(), db => db.names.put("bo", name))
  expect not is_allowed("ed", supper(), db => db.names.put("ed", name))

  var before = supper()
  before.names.put("bo", name)
  expect is_allowed("bo", before, db => db.names.put("bo", name))
}

test "only its host changes a party" {
  expect is_allowed("ann", supper(), db => db.parties.put("p", party_of("bo")))
  expect not is_allowed("bo", supper(), db => db.parties.put("p", party_of("bo")))
  expect not is_allowed("bo", supper(), db => db.parties.remove("p"))

  var before = supper()
  before.seats.insert(("q", "cy"), seat)
  expect is_allowed("cy", before, db => db.parties.put("q", party_of("cy")))
  expect not is_allowed("bo", before, db => db.parties.put("q", party_of("cy")))
}

test "guests join by themselves, and only the host moves one" {
  expect is_allowed("di", supper(), db => db.seats.put(("p", "di"), seat))
  expect not is_allowed("ann", supper(), db => db.seats.put(("p", "di"), seat))
  expect is_allowed("bo", supper(), db => db.seats.remove(("p", "bo")))
  expect is_allowed("ann", supper(), db => show_out(edit db, "bo"))
  expect not is_allowed("cy", supper(), db => db.seats.remove(("p", "bo")))
  expect not is_allowed("cy", supper(), db => db.seats.put(("p", "bo"), Seat {
    ..seat,
    is_sitting_out: true,
  }))
}

fn show_out(edit db: State, guest_id: Str) {
  db.seats.remove(("p", guest_id))
  db.parties.put("p", Party { ..party_of("ann"), code: "another-code" })
}

test "removing a guest changes the invitation code" {
  expect is_allowed("ann", supper(), db => show_out(edit db, "bo"))
  expect not is_allowed("ann", supper(), db => db.seats.remove(("p", "bo")))
}

test "nobody joins a party that's full" {
  var before = supper()
  for number in 4..=11 { before.seats.insert(("p", "guest-{number}"), seat) }
  expect is_allowed("di", before, db => db.seats.put(("p", "di"), seat))
  before.seats.insert(("p", "guest-12"), seat)
  expect not is_allowed("di", before, db => db.seats.put(("p", "di"), seat))
}

test "nobody is at too many parties, but someone who already is can leave one" {
  var before = supper()
  for number in 1..=49 { before.seats.insert(("party-{number}", "di"), seat) }
  expect is_allowed("di", before, db => db.seats.put(("p", "di"), seat))
  before.seats.insert(("party-50", "di"), seat)
  expect not is_allowed("di", before, db => db.seats.put(("p", "di"), seat))

  for number in 51..=60 { before.seats.insert(("party-{number}", "di"), seat) }
  expect is_allowed("di", before, db => db.seats.remove(("party-1", "di")))
}

test "nobody joins under another guest's name" {
  var before = supper()
  before.names.put("di", each("bo", "BO", " bo\u{200b}"))
  expect not is_allowed("di", before, db => db.seats.put(("p", "di"), seat))
  expect is_allowed("di", before, db => db.seats.put(("q", "di"), seat))

  // It's the name that they end up with that counts, and they can't come without one.
  for (name, is_free) in [("Di", true), ("Cy", false)] {
    expect is_free == is_allowed("di", before, db => {
      db.names.put("di", name)
      db.seats.put(("p", "di"), seat)
    })
  }

  expect not is_allowed("ed", before, db => db.seats.put(("p", "ed"), seat))
}

test "nobody changes to another guest's name, at any of their parties" {
  var before = supper()
  expect is_allowed("bo", before, db => db.names.put("bo", "Di"))
  expect not is_allowed("bo", before, db => db.names.put("bo", "CY"))
  for id in ["bo", "di"] {
    before.seats.insert(("q", id), Seat { ..seat, is_sitting_out: true })
  }

  expect not is_allowed("bo", before, db => db.names.put("bo", "Di"))
}

test "two guests who already share a name can sit out, keep it or change to a free one" {
  var before = supper()
  before.names.put("cy", "bo")
  expect is_allowed("cy", before, db => db.seats.put(("p", "cy"), Seat {
    ..seat,
    is_sitting_out: true,
  }))

  expect is_allowed("cy", before, db => db.names.put("cy", each("bo", "Cy")))
  expect not is_allowed("cy", before, db => db.names.put("cy", "BO"))
}

test "a party's host is on its guest list" {
  expect not is_allowed("ann", supper(), db => db.seats.remove(("p", "ann")))
  expect not is_allowed("ann", supper(), db => db.parties.put("p", party_of("di")))
}

// ## Games

const new_round = Round { starters: ["e", "f", "g", "h"] }

fn add_game(edit db: State, number: Int, added: Game) { db.add_game("p", number, added, 3) }

fn with_game(first: Game) -> State {
  var db = supper()
  add_game(edit db, 1, first)
  db
}

fn may_move(user_id: Str, was: Game, now: Game) -> Bool {
  is_allowed(user_id, with_game(was), db => db.games.put(("p", 1), now))
}

test "nobody leaves or is removed while they're playing" {
  player = each("bo", "cy")
  var going = with_game(new_game())
  going.seats.insert(("p", "di"), seat)
  expect not is_allowed(player, going, db => db.seats.remove(("p", player)))
  expect not is_allowed("ann", going, db => show_out(edit db, player))
  expect is_allowed("di", going, db => db.seats.remove(("p", "di")))

  var over = with_game(each(new_game().called_off(), after_rounds(1).with_guess(1, 0)))
  expect is_allowed(player, over, db => db.seats.remove(("p", player)))
  add_game(edit over, 2, new_game())
  expect not is_allowed(player, over, db => db.seats.remove(("p", player)))
}

test "a party that ends leaves nothing behind" {
  left = each("nothing", "seats", "games", "elephants")
  is_ended = is_allowed("ann", with_game(new_game().called_off()), db => {
    db.parties.remove("p")
    if left != "seats" { _ = db.seats.remove_range(:under("p")) }
    if left != "games" { db.games.remove(("p", 1)) }
    if left != "elephants" { db.elephants.remove(("p", 1)) }
  })

  expect is_ended == (left == "nothing")
}

test "the host starts a fresh game once the last is over" {
  over = with_game(new_game().called_off())
  expect is_allowed("ann", over, db => add_game(edit db, 2, new_game()))
  expect not is_allowed("bo", over, db => add_game(edit db, 2, new_game()))
  expect not is_allowed("ann", over, db => add_game(edit db, 3, new_game()))
  expect not is_allowed("ann", over, db => add_game(edit db, 2, after_rounds(1)))
  expect not is_allowed("ann", with_game(new_game()), db => add_game(edit db, 2, new_game()))

  deserted = Game { ..new_game(), absences: [Absence { id: "di", from_round: 1 }] }
  expect not is_allowed("ann", over, db => add_game(edit db, 2, deserted))
}

test "no party has too many games" {
  var before = supper()
  for number in 1..=499 { add_game(edit before, number, new_game().called_off()) }
  expect is_allowed("ann", before, db => add_game(edit db, 500, new_game()))
  add_game(edit before, 500, new_game().called_off())
  expect not is_allowed("ann", before, db => add_game(edit db, 501, new_game()))
}

test "a game's players are the guests who aren't sitting out" {
  var before = supper()
  before.seats.insert(("p", "di"), Seat { ..seat, is_sitting_out: true })
  fair = new_game()
  expect is_allowed("ann", before, db => add_game(edit db, 1, fair))
  outsider = each("di", "stranger")
  for unfair in [
    Game { ..fair, latecomer_id: outsider },
    Game { ..fair, insider_ids: ["ann", "bo", outsider] },
  ] {
    expect not is_allowed("ann", before, db => add_game(edit db, 1, unfair))
  }

  before.seats.put(("p", "di"), seat)
  expect not is_allowed("ann", before, db => add_game(edit db, 1, fair))
}

test "no insider is listed twice, to have two votes" {
  twice = Game { ..new_game(), insider_ids: ["ann", "bo", "ann"] }
  expect not is_allowed("ann", supper(), db => add_game(edit db, 1, twice))
}

test "a game's candidates are topics of the pool, word for word" {
  fair = new_game()
  shouted = Game { ..fair, candidates: fair.candidates[..7] + ["TOPIC 7"] }
  expect not is_allowed("ann", supper(), db => add_game(edit db, 1, shouted))
}

test "a game starts with its candidates' own starters, and keeps them" {
  var before = supper(), party = party_of("ann"), fair = new_game()
  party.topics[2] = Topic { text: "Topic 2", starters: ["Hm"] }
  before.parties.put("p", party)
  fair.own_starters[2] = ["Hm"]
  expect is_allowed("ann", before, db => add_game(edit db, 1, fair))

  var swapped = copy fair, padded = copy fair
  swapped.own_starters.swap(2, 3)
  padded.own_starters[7] = ["Hm"]
  for unfair in [new_game(), swapped, padded] {
    expect not is_allowed("ann", before, db => add_game(edit db, 1, unfair))
    expect not may_move("ann", fair, unfair)
  }
}

test "no game has two starters that read the same" {
  twice = Round { starters: ["e", "f", "g", " E"] }
  expect not is_allowed("ann", supper(), db => add_game(edit db, 1, Game {
    ..new_game(),
    round: twice,
  }))

  again = Round { starters: ["e", "f", "g", "A"] }
  expect may_move("cy", after_rounds(1), after_rounds(1).with_another_round(1, new_round))
  expect not may_move(
    "cy",
    after_rounds(1),
    after_rounds(1).with_another_round(1, each(twice, again)),
  )

  // Nor can one be swapped in once it's been dealt.
  expect not may_move("ann", new_game(), Game { ..new_game(), round: twice })
}

test "a game that's over never changes, so there's one guess" {
  guessed = after_rounds(1).with_guess(1, 0)
  expect not may_move("cy", guessed, after_rounds(1).with_guess(1, 3))
  expect not may_move(each("ann", "cy"), guessed, after_rounds(1))
  expect not is_allowed(
    "ann",
    with_game(each(guessed, new_game())),
    db => db.games.remove(("p", 1)),
  )
}

test "a game's players aren't swapped, and its candidates never change" {
  was = new_game()
  expect not may_move("ann", was, Game { ..was, latecomer_id: "di" })
  expect not may_move("ann", was, Game { ..was, insider_ids: ["ann", "di"] })
  expect not may_move("ann", was, Game { ..was, candidates: was.candidates.reversed() })
}

test "only the host takes an insider out, and not once they've picked" {
  (was, fair) = (game_of_five(), game_of_five().without(1, "ed"))
  expect may_move("ann", was, fair)
  expect not may_move(each("bo", "cy", "ed"), was, fair)

  picked = was.with_pick(1, "ed", 0)
  expect not may_move("ann", picked, Game { ..fair, round: picked.round })

  // It says who went and when, takes nobody else, and is for good.
  for unfair in [
    Game { ..fair, absences: [] },
    Game { ..fair, absences: [Absence { id: "di", from_round: 1 }] },
    Game { ..fair, absences: [Absence { id: "ed", from_round: 2 }] },
    Game { ..fair, insider_ids: ["ann", "bo"] },
    Game { ..was, absences: fair.absences },
    Game { ..was, absences: [Absence { id: "flo", from_round: 1 }] },
  ] {
    expect not may_move("ann", was, unfair)
  }

  expect not may_move("ann", fair, was)
  expect not may_move("ann", fair, Game {
    ..fair.without(1, "di"),
    absences: [Absence { id: "di", from_round: 1 }],
  })

  // Nor can the host leave a vote behind as she goes.
  expect not may_move("ann", was, Game {
    ..was.without(1, "ann"),
    round: was.with_pick(1, "ann", 0).round,
  })
}

test "someone whom a game goes on without is sat out, and may then leave" {
  var before = with_game(game_of_five())
  before.seats.insert(("p", "di"), seat)
  going_on = game_of_five().without(1, "di")
  expect not is_allowed("ann", before, db => db.games.put(("p", 1), going_on))
  expect is_allowed("ann", before, db => {
    db.games.put(("p", 1), going_on)
    db.seats.put(("p", "di"), Seat { ..seat, is_sitting_out: true })
  })

  expect not is_allowed("di", before, db => db.seats.remove(("p", "di")))
  before.games.put(("p", 1), going_on)
  expect is_allowed("di", before, db => db.seats.remove(("p", "di")))
}

// Other rules forbid each way to change them too, so this asks the rule itself.
test "tallies that have appeared never change" {
  var was = game_of_five()
  for choice, id in ["ann", "bo", "di", "ed"] { was = was.with_pick(1, id, choice) }
  was = was.with_another_round(1, new_round)
  expect has_same_tallies(was, was.without(2, "ed"))

  var uncounted = was.without(2, "ed")
  _ = uncounted.earlier[0].picks.swap_remove("ed")
  for changed in [uncounted, game_of_five(), Game { ..was, insider_ids: ["ann", "flo"] }] {
    expect not has_same_tallies(was, changed)
  }
}

test "a pick is its insider's own, and final once tallied" {
  picked = new_game().with_pick(1, "bo", 0)
  expect may_move("bo", new_game(), picked)
  expect not may_move(each("ann", "cy"), new_game(), picked)
  expect not may_move(
    "bo",
    after_rounds(1),
    new_game().with_pick(1, "ann", 0).with_pick(1, "bo", 2),
  )

  // Nobody else gets a pick, and an insider can change theirs but can't take it back.
  expect not may_move("cy", new_game(), new_game().with_pick(1, "cy", 0))
  expect not may_move("bo", picked, new_game())

  // The latecomer can't win back a bigger prize by forgetting a round.
  expect not may_move("cy", after_rounds(2), new_game())
}

test "only the latecomer asks or guesses, after the tallies" {
  tallied = after_rounds(1)
  moved = each(tallied.with_guess(1, 0), tallied.with_another_round(1, new_round))
  expect may_move("cy", tallied, moved)
  expect not may_move(each("ann", "bo"), tallied, moved)

  untallied = new_game()
  expect not may_move("cy", untallied, Game { ..untallied, status: :guessed(0) })
  expect not may_move("cy", untallied, Game { ..untallied, earlier: untallied.rounds() })

  // One change can't open a round and guess, since that round has no tallies.
  asked = tallied.with_another_round(1, new_round)
  expect not may_move("cy", tallied, Game { ..asked, status: :guessed(0) })
}

test "only the host calls a game off" {
  expect may_move("ann", new_game(), new_game().called_off())
  expect not may_move("cy", new_game(), new_game().called_off())
}

test "a game's elephant never changes" {
  before = with_game(new_game())
  expect not is_allowed("ann", before, db => db.elephants.put(("p", 1), Private("p", Candidate(4))))
  expect not is_allowed("ann", before, db => db.elephants.remove(("p", 1)))
}

test "a game starts with an elephant" {
  expect not is_allowed("ann", supper(), db => db.games.put(("p", 1), new_game()))

  // Nobody could read one that belonged to another party.
  expect not is_allowed("ann", supper(), db => {
    db.games.put(("p", 1), new_game())
    db.elephants.put(("p", 1), Private("q", Candidate(3)))
  })
}
