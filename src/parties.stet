// Throwing a party.
import server/backend { Tx, User }
import ./state { Party, State }

pub type PartyName = state.PartyName

export mutation create(user: User, edit db: State, edit tx: Tx, name: PartyName) -> Text {
  id = tx.new_id()
  db.parties.insert(id, Party { name, host_id: user.id })
  id
}
