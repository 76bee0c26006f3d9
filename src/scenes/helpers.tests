// What the page's scenes share. The helpers that only call the server are beside its modules.
import test_tabs { BrowserTab, css }
import server/scenarios { TestClient, wait }
import ../moves { elephant_known_to, seen_by }
import ../parties { Gathering, gather }

// Lasts until the page has given up on whatever `act` sent.
pub fn in_an_outage(tab: BrowserTab, act: fn()) {
  tab.set_network(:offline)
  act()
  wait(1m)
  tab.set_network(:ok)
  wait(20s)
}

// The page gives up on a change after 30 s, so the outage may end between the two.
pub fn twenty_seconds_apart(tab: BrowserTab, first: fn(), second: fn()) {
  tab.set_network(:offline)
  first()
  wait(20s)
  second()
  wait(each(15s, 5s, 2m))
  tab.set_network(:ok)
  wait(1m)
}

// ## Forms

pub fn sign_up_by_form(tab: BrowserTab, name: Str, username: Str? = none) {
  tab.click("I'm new here")
  tab.type("What your friends call you", name)
  tab.type("Username", username else name)
  tab.type("Password", "a-password")
  tab.click("Create my account")
}

pub fn sign_in_by_form(tab: BrowserTab, username: Str, password: Str) {
  tab.type("Username", username)
  tab.type("Password", password)
  tab.click("Sign in")
}

pub fn refusals(tab: BrowserTab) -> List<Text> { tab.texts(css(".field-error, .form-error")) }

// ## A party and its games

pub fn at_party(guest: TestClient, party: Gathering) -> BrowserTab {
  guest.open_tab("/parties/{party.id}")
}

pub fn elephant_topic(party: Gathering) -> Text {
  copy seen_by(party.ann, party).candidates[elephant_known_to(party.ann, party)]
}

pub fn absences(tab: BrowserTab) -> List<Text> { tab.texts(css(".absence")) }

pub fn standings(tab: BrowserTab) -> List<Text> {
  (names, totals) = (tab.texts(css(".standings strong")), tab.texts(css(".standings .number")))
  List.filled_by(names.size, place => "{names[place]} {totals[place]}")
}

// ## The Topics tab

pub fn open_topics(party: Gathering) -> BrowserTab {
  party.ann.open_tab("/parties/{party.id}?tab=topics")
}

// Each topic whose starters are open has a field too.
pub fn topic_field() -> Text { css("#topic-field") }

pub fn enter_topic(tab: BrowserTab, topic: Str) {
  tab.type(topic_field(), topic)
  tab.press("enter")
}

// Returns a party whose pool is One, Two and Three, and the tab that they were typed in.
pub fn three_topics() -> (Gathering, BrowserTab) {
  party = gather()
  tab = open_topics(party)
  for topic in ["One", "Two", "Three"] { enter_topic(tab, topic) }
  (party, tab)
}

pub fn correct_topic(tab: BrowserTab, topic: Str, correction: Str) {
  tab.click(css(".topic", text: topic))
  enter_topic(tab, correction)
}

pub fn red_topics(tab: BrowserTab) -> List<Text> { tab.texts(css(".topic.danger")) }

// Opens or closes a topic's starters.
pub fn toggle_starters(tab: BrowserTab, topic: Str) { tab.click(css(".subject", text: topic)) }

pub fn enter_starter(tab: BrowserTab, topic: Str, starter: Str) {
  tab.type("Starters for {topic}", starter)
  tab.press("enter")
}

pub fn red_starters(tab: BrowserTab) -> List<Text> { tab.texts(css(".own-starter.danger")) }
