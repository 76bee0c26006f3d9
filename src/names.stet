// Which names someone may take. Whatever gives a name or seats a guest asks here.
import calls
import ../share/refusals
import ../share/sameness
import ./legibility
import ./state { State, UserName }

// An older name may be illegible, or another guest's too, and keeping it isn't a change.
fn is_new(db: State, user_id: Str, name: Str) -> Bool { db.names.get(user_id) != name }

// Changes someone's name, at all of their parties.
pub fn change(edit db: State, user_id: Str, name: UserName) {
  claim succeeds
    == (old db.names.row(user_id) == name
      or (legibility.fault_in(name) is none and every party_id: Text {
        db.seats.row((party_id, user_id)) is none or is_free(old db, party_id, user_id, name)
      }))

  // This is how rules.stet puts it, and the proof of that rule needs it.
  claim if succeeds and old db.names.row(user_id) != name {
    every key in db.seats.all_with_key(it => it.guest, user_id).keys() {
      db.stands_out(key.0, user_id)
    }
  }

  if not is_new(db, user_id, name) { return }
  check_legible(name)
  keys = db.seats.all_with_key(it => it.guest, user_id).keys()
  for done, key in keys {
    invariant every earlier in keys[..done] { is_free(db, earlier.0, user_id, name) }

    check_free(db, key.0, user_id, name)
  }

  db.names.put(user_id, name)
}

pub fn check_legible(name: Str) {
  claim succeeds == (legibility.fault_in(name) is none)

  if legibility.fault_in(name) is some(reason) { fail calls.invalid(reason, field: "name") }
}

pub fn check_legible_if_new(db: State, user_id: Str, name: Str) {
  if is_new(db, user_id, name) { check_legible(name) }
}

pub fn check_free(db: State, party_id: Str, user_id: Str, name: Str) {
  claim succeeds == is_free(db, party_id, user_id, name)

  wanted = sameness.key(name)
  is_taken = db.seats.keys_in(:under(party_id)).any(((_, id)) => {
    id != user_id and db.names.get(id) is some(other) and sameness.key(other) == wanted
  })

  if not is_taken { return }
  party = db.parties.get(party_id) else panic("a party that ends leaves no seats")
  reason = "The name “{name}” is taken at {party.name}. Choose another."
  fail calls.invalid(reason, field: "name").with_code(refusals.name_taken)
}

// ## For claims

// No other guest at the party has a name that reads the same.
spec fn is_free(db: State, party_id: Str, user_id: Str, name: Str) -> Bool {
  every id: Text {
    if id != user_id
        and db.seats.row((party_id, id)) is not none
        and db.names.row(id) is some(other) {
      sameness.key(other) != sameness.key(name)
    }
  }
}

// Any two guests who can't be told apart at a party couldn't be before, either.
pub spec fn has_no_new_namesakes(db: State, before: State) -> Bool {
  every party_id: Text {
    every one: Text {
      every other: Text {
        if are_namesakes(db, party_id, one, other) { are_namesakes(before, party_id, one, other) }
      }
    }
  }
}

spec fn are_namesakes(db: State, party_id: Str, one: Str, other: Str) -> Bool {
  one != other
    and db.seats.row((party_id, one)) is not none
    and db.seats.row((party_id, other)) is not none
    and db.names.row(one) is some(name)
    and db.names.row(other) is some(other_name)
    and sameness.key(name) == sameness.key(other_name)
}
