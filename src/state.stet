// What the server saves, and the rules that it follows. Rows are held in memory, and each change is
// synced to a log on disk before the reply is sent.
import server/members
import server/saved_state
import server/store

// A form shows the message that follows each `where`.
pub type UserName = Text
  where not it.is_blank() and it.char_count() <= 30, "Enter a name of up to 30 characters."

pub type PartyName = Text
  where not it.is_blank() and it.char_count() <= 60, "Name the party, in up to 60 characters."

pub data Party { name: PartyName, host_id: Text }

pub type State {
  // By user id. Show these to others, and not usernames.
  pub names: store.Table<Text, UserName> = store.Table(),
  pub parties: store.Table<Text, Party> = store.Table(),  // by id
}

pub State is store.Tables

pub const database = saved_state.Database<State>.new()

// People sign in with a username, and their session is in a cookie.
pub const store_options: saved_state.Options = saved_state.Options {
  members: members.Options { token_transport: :cookie, names: :words },
}

pub State is saved_state.Stored {
  keeps_members = true

  // This runs after every change, whichever mutation, job or sign-up made it. If a rule is broken,
  // nothing is saved. To add a rule, copy one of these, and test it in state.tests.
  fn rules(before: State, after: State, edit tx: saved_state.Tx) {
    // A new table won't compile until it's listed here. Give it a rule, or write `name: _`.
    State { names, parties } = after

    only_own_name = names.all_changes(before.names, (member_id, _, _) => member_id == tx.user_id)
    kept_names = tx.keeps_rule("nobody sets someone else's name", only_own_name)
    proved require kept_names

    is_host = parties.all_old_rows(before.parties, party => party.host_id == tx.user_id)
    kept_parties = tx.keeps_rule("only its host changes a party", is_host)
    proved require kept_parties
  }
}
