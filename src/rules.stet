// How saved rows may change. The rules run after every change, and if one is broken, nothing is
// saved. Each `proved require` has `stet prove` show that no mutation ever breaks that rule.
part of state

pub State is saved_state.Stored {
  keeps_members = true

  fn rules(before: State, after: State, edit tx: saved_state.Tx) {
    // A new table won't compile until it's listed here, so give it a rule too.
    State { names, parties, seats, games: _, elephants: _ } = after
    user_id = tx.user_id

    own_name = names.all_changes(before.names, (id, _, _) => id == user_id)
    kept_names = tx.keeps_rule("nobody sets someone else's name", own_name)
    proved require kept_names

    own_party = parties.all_changes(before.parties, (_, old_party, new_party) => {
      if old_party is some(party) {
        party.host_id == user_id
      } else {
        new_party?.host_id == user_id
      }
    })

    kept_parties = tx.keeps_rule("only its host changes a party", own_party)
    proved require kept_parties

    own_seat = seats.all_changes(before.seats, ((party_id, guest_id), old_seat, _) => {
      guest_id == user_id or (old_seat is not none and before.is_host(party_id, user_id))
    })

    kept_seats = tx.keeps_rule("guests join by themselves, and only the host moves one", own_seat)
    proved require kept_seats

    has_room = seats.all_changes(before.seats, ((party_id, _), old_seat, _) => {
      old_seat is not none or seats.count_under(party_id) <= max_guests
    })

    kept_room = tx.keeps_rule("nobody joins a party that's full", has_room)
    proved require kept_room
  }
}

fn State.is_host(self, party_id: Str, user_id: Str) -> Bool {
  @parties.get(party_id) is some(party) and party.host_id == user_id
}
