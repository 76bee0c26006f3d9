// How saved rows may change. These run after every change, and one that's broken saves nothing.
// Each `proved require` has `stet prove` show that no mutation ever breaks that rule.
import server/saved_state { Tx }
import ../share/limits { max_guests }
import ./state { State }

pub fn check_guests(before: State, after: State, edit tx: Tx) {
  own_name = after.names.all_changes(before.names, (id, _, _) => id == tx.user_id)
  kept_names = tx.keeps_rule("nobody sets someone else's name", own_name)
  proved require kept_names

  own_party = after.parties.all_changes(before.parties, (_, old_party, new_party) => {
    if old_party is some(party) {
      party.host_id == tx.user_id
    } else {
      new_party?.host_id == tx.user_id
    }
  })

  kept_parties = tx.keeps_rule("only its host changes a party", own_party)
  proved require kept_parties

  own_seat = after.seats.all_changes(before.seats, ((party_id, guest_id), old_seat, _) => {
    guest_id == tx.user_id or (old_seat is not none and is_host(before, party_id, tx.user_id))
  })

  kept_seats = tx.keeps_rule("guests join by themselves, and only the host moves another", own_seat)
  proved require kept_seats

  has_room = after.seats.all_changes(before.seats, ((party_id, _), old_seat, _) => {
    old_seat is not none or after.seats.count_under(party_id) <= max_guests
  })

  kept_room = tx.keeps_rule("nobody joins a party that's full", has_room)
  proved require kept_room
}

fn is_host(db: State, party_id: Str, user_id: Str) -> Bool {
  db.parties.get(party_id) is some(party) and party.host_id == user_id
}
