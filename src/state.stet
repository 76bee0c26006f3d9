// What the server saves. Rows are held in memory, and each change is synced to a log on disk before
// the reply is sent. access.stet says who may see a row, and rules.stet how one may change.
part rules

import server/members
import server/private_rows
import server/private_rows { Private }
import server/saved_state
import server/store
import ../share/limits {
  max_games, max_guests, max_name_length, max_parties, max_starter_length, max_starters,
  max_topic_length,
}
import ../share/scoring { prize }
import ./game { Candidate, Game, every_candidate }
import ./legibility
import ../share/sameness

// A form shows the message that follows each `where`. Older rows have to fit these types too, so
// `is_blank` only rules out white space here. names.stet and topics.stet also refuse a new text
// that has nothing visible, by `sameness.looks_blank`.
pub type UserName = Text
  where not it.is_blank() and it.char_count() <= max_name_length,
    "Enter a name of up to 30 characters."

pub type PartyName = Text
  where not it.is_blank() and it.char_count() <= 60, "Name the party, in up to 60 characters."

pub type TopicText = Text where not it.is_blank() and it.char_count() <= max_topic_length
pub type Starter = Text where not it.is_blank() and it.char_count() <= max_starter_length

pub data Topic { text: TopicText, starters: List<Starter> = [] } where starters.size <= max_starters

// A topic was once saved as just its text.
pub Topic is store.Row {
  version = 2
  fn upgrade(take text: TopicText) -> Topic { Topic { text } }
}

// Whoever has `code` may join.
pub data Party { name: PartyName, host_id: Text, code: Text, topics: List<Topic> = [] }

pub fn Party.topic_texts(self) -> List<Text> {
  claim result.size == @topics.size
  claim every text in result {
    any topic in @topics { topic.text == text }
  }

  @topics.map(topic => copy topic.text)
}

// A topic that isn't in the pool has none.
pub fn Party.starters_of(self, text: Str) -> List<Starter> {
  claim if any topic in @topics { topic.text == text } {
    any topic in @topics { topic.text == text and topic.starters == result }
  }

  @topics.first_where(topic => topic.text == text)?.starters else []
}

pub data PartyIndexes { code: store.Index<Text> }

pub PartyIndexes is store.Indexes<Text, Party> {
  fn add_keys(edit self, _id: Text, party: Party) { @code.add_unique(party.code) }
}

// A place on a party's guest list. The host has one too.
pub data Seat { joined_at: Moment, is_sitting_out: Bool = false }

pub data SeatIndexes { guest: store.Index<Text> }

pub SeatIndexes is store.Indexes<(Text, Text), Seat> {
  fn add_keys(edit self, key: (Text, Text), _seat: Seat) { @guest.add(key.1) }
}

pub type State {
  pub names: store.Table<Text, UserName> = store.Table(),  // by user
  pub parties: store.Table<Text, Party, store.InMemory, PartyIndexes> = store.Table(),

  // By party and user.
  pub seats: store.Table<(Text, Text), Seat, store.InMemory, SeatIndexes> = store.Table(),

  // Both are by party and number. The elephants aren't `pub`, since any code that got hold of a row
  // could try each of the eight candidates against it with `==`.
  pub games: store.Table<(Text, Int), Game> = store.Table(),
  elephants: store.Table<(Text, Int), Private<Candidate>> = store.Table(),
}

pub State is store.Tables

// For claims about who is let in.
pub spec fn State.has_guest(self, party_id: Str, user_id: Str) -> Bool {
  @parties.row(party_id) is not none and @seats.row((party_id, user_id)) is not none
}

// Each guest's id and seat, in the order that they arrived.
pub fn State.guest_list(self, party_id: Str) -> List<(Text, Seat)> {
  claim every guest in result { @seats.row((party_id, guest.0)) == guest.1 }
  claim every id: Text {
    @seats.row((party_id, id)) is none or any guest in result { guest.0 == id }
  }

  claim result.all_distinct(guest => guest.0)

  keys = @seats.keys_in(:under(party_id))
  prove every key in keys { key.0 == party_id }
  guests = keys.map(key => (key.1, @seats.get(key) else never))
  prove every id: Text {
    @seats.row((party_id, id)) is none or any guest in guests { guest.0 == id }
  }

  guests.sorted_by(guest => guest.1.joined_at)
}

// The guests who would be in a game that started now.
pub fn State.player_ids(self, party_id: Str) -> List<Text> {
  claim every id: Text {
    result.has(id) == (@seats.row((party_id, id)) is some(seat) and not seat.is_sitting_out)
  }

  claim result.all_distinct(id => id)

  @guest_list(party_id).filter(guest => not guest.1.is_sitting_out).map(guest => guest.0)
}

pub fn State.game_in_progress(self, party_id: Str) -> Game? {
  latest = try @games.get((party_id, @games.count_under(party_id)))
  if latest.status is :playing { latest } else { none }
}

// ## Games and their elephants

// This doesn't ask who wants to know, so main.stet claims that only `access.elephant` calls it.
pub fn State.read_elephant(self, party_id: Str, number: Int) -> Candidate? {
  claim result == @saved_elephant(party_id, number)

  stored = try @elephants.get((party_id, number))
  stored.read(private_rows.read_as(party_id))
}

// For claims, which can name an elephant without showing it to anyone.
pub spec fn State.saved_elephant(self, party_id: Str, number: Int) -> Candidate? {
  stored = try @elephants.row((party_id, number))
  stored.read(private_rows.read_as(party_id))
}

// What a game is worth to each of its players, for claims. It doesn't ask who they are.
pub spec fn State.worth(self, party_id: Str, number: Int) -> Int {
  saved = @games.row((party_id, number)) else return 0
  elephant = @saved_elephant(party_id, number) else return 0
  if saved.status == :guessed(elephant) { prize(saved.earlier.size + 1) } else { 0 }
}

// For the proofs in secrecy.stet. The rules wouldn't let this be saved.
pub fn State.with_elephant(self, party_id: Str, number: Int, elephant: Candidate) -> State {
  var other = copy self
  other.elephants.put((party_id, number), Private(party_id, elephant))
  other
}

pub fn State.add_game(edit self, party_id: Str, number: Int, added: Game, elephant: Candidate) {
  @games.insert((party_id, number), added)
  @elephants.insert((party_id, number), Private(party_id, elephant))
}

pub fn State.remove_games(edit self, party_id: Str) {
  _ = @games.remove_range(:under(party_id))
  _ = @elephants.remove_range(:under(party_id))
}

// ## The store

pub const database = saved_state.Database<State>.new()

// People sign in with a username, and their session is in a cookie.
pub const store_options: saved_state.Options = saved_state.Options {
  members: members.Options { token_transport: :cookie, names: :words },
}
