// These tests break each rule on purpose. The mutations never do, so nothing else would notice if a
// rule were weakened or removed.

const seat = Seat { joined_at: Moment.epoch() }

fn party_of(host_id: Str) -> Party { Party { name: "Supper", host_id, code: "code-{host_id}" } }

// Ann hosts party "p", and Bo and Cy are her guests.
fn supper() -> State {
  var db = State {}
  db.parties.insert("p", party_of("ann"))
  for id in ["ann", "bo", "cy"] { db.seats.insert(("p", id), seat) }
  db
}

fn is_allowed(user_id: Str, before: State, make_edit: fn(edit State)) -> Bool {
  var after = copy before, tx = saved_state.fake_tx(user_id, Moment.epoch())
  make_edit(edit after)
  saved_state.run_rules(before, after, edit tx)
  tx.broken_rule is none
}

test "nobody sets someone else's name" {
  expect is_allowed("bo", supper(), db => db.names.put("bo", "Bo"))
  expect not is_allowed("ann", supper(), db => db.names.put("bo", "Bo"))
}

test "only its host changes a party" {
  expect is_allowed("ann", supper(), db => db.parties.put("p", party_of("bo")))
  expect not is_allowed("bo", supper(), db => db.parties.put("p", party_of("bo")))
  expect not is_allowed("bo", supper(), db => db.parties.remove("p"))
  expect not is_allowed("bo", supper(), db => db.parties.put("q", party_of("cy")))
}

test "guests join by themselves, and only the host moves one" {
  expect is_allowed("di", supper(), db => db.seats.put(("p", "di"), seat))
  expect not is_allowed("ann", supper(), db => db.seats.put(("p", "di"), seat))
  expect is_allowed(each("ann", "bo"), supper(), db => db.seats.remove(("p", "bo")))
  expect not is_allowed("cy", supper(), db => db.seats.remove(("p", "bo")))
}

test "nobody joins a party that's full" {
  var before = supper()
  for number in 4..=11 { before.seats.insert(("p", "guest-{number}"), seat) }
  expect is_allowed("di", before, db => db.seats.put(("p", "di"), seat))
  before.seats.insert(("p", "guest-12"), seat)
  expect not is_allowed("di", before, db => db.seats.put(("p", "di"), seat))
}
