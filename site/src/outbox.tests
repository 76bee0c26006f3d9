// An outbox against a plain list that takes each change at once. The words are few, so that one
// change often takes those that another gave up.
import random
import random { Rng }
import ./host_lists { ListId }

const words: List<Text> = ["A", "a", "B", "C", "X", "Y"]

// Each topic's starters.
type Pool = Map<Text, List<Text>>

fn first_pool() -> Pool { Map.of(["A", "B", "C"], text => (Text(text), ["{text}1"])) }

// As the server makes a change.
fn changed(pool: Pool, edits: [ListEdit]) -> Pool {
  var after = copy pool
  after.retain((text, _) => not edits.any(it => it.original() == text))
  for next in edits {
    text = next.text() else continue
    if after.any((other, _) => other.equals_no_case_ascii(text)) { continue }
    after[text] = if next is :correction(original, _) { pool.get(original) else [] } else { [] }
  }

  after
}

// `wanted` is the plain list, and `call` is on its way to `server`.
data Desk {
  outbox: Outbox = Outbox(ListId.pool("p").limits()),
  server: Pool = first_pool(),
  wanted: Pool = first_pool(),
  call: List<ListEdit> = [],
}

fn Desk.saved(self) -> SavedList {
  SavedList { texts: @server.keys(), starters_by_topic: @server }
}

fn Desk.apply(edit self, change: Change) {
  @outbox.see(@saved())
  @outbox.apply(change, Moment.epoch())
}

fn Desk.retry(edit self) {
  @outbox.see(@saved())
  @outbox.retry(Moment.epoch())
}

// A correction into what has only been typed takes its place, so the capitals may differ.
fn Desk.chip(self, text: Str) -> Chip {
  var shown = copy @outbox
  shown.see(@saved())
  shown.chips().last_where(chip => chip.text.equals_no_case_ascii(text))
    else panic("{text} isn't on the screen")
}

fn Desk.add(edit self, text: Text) {
  @apply(Change { added: [copy text] })
  @wanted = changed(@wanted, [:addition(text)])
}

fn Desk.correct(edit self, original: Text, text: Text) {
  @apply(Change { corrected: (@chip(original), text) })
  @wanted = changed(@wanted, [:correction(original, text)])
}

fn Desk.remove(edit self, original: Text) {
  @retry()  // or removing a red correction would leave its original
  @apply(Change { removed: [@chip(original)] })
  @wanted = changed(@wanted, [:removal(original)])
}

fn Desk.make_change(edit self, edit rng: Rng) {
  text = copy words[rng.below(words.size)]
  original = rng.choice(@wanted.keys())
  if original is none or rng.chance(0.25) {
    @add(text)
  } else if rng.chance(0.8) {
    @correct(original else never, text)
  } else {
    @remove(original else never)
  }
}

fn Desk.end_call(edit self, is_saved: Bool, is_answered: Bool) {
  if @call.is_empty() { return }
  if is_saved { @server = changed(@server, @call) }
  @outbox.end_send(if is_answered { is_saved } else { @outbox.shows_in(@saved()) })
  @call = []
}

fn Desk.send(edit self) {
  if @call.is_empty() and @outbox.is_due() { @call = @outbox.send() }
}

test "whichever calls fail, the pool ends as if each change had been saved at once" (seed: u32) {
  var rng = random.new(seed)
  for _ in 0..100 {
    var desk = Desk {}
    for _ in 0..8 {
      desk.make_change(edit rng)
      if rng.chance(0.5) { desk.end_call(rng.chance(0.4), rng.chance(0.7)) }
      if rng.chance(0.3) { desk.outbox.give_up_if_older(Moment.epoch() + 1s) }
      desk.send()
    }

    desk.end_call(false, true)
    desk.retry()
    desk.send()
    desk.end_call(true, true)
    expect desk.outbox.is_empty()
    expect desk.server.keys().map(sameness.key).sorted()
      == desk.wanted.keys().map(sameness.key).sorted()
    for text, starters in desk.wanted {
      if not starters.is_empty() { expect desk.server.get(text) == starters }
    }
  }
}
