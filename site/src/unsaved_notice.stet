// Says why some topics or starters are red, and what the host can do about them.
import ../../share/sameness
import ./outbox { Chip, Kind }

pub view UnsavedNotice(kind: Kind, chips: List<Chip>, on.retry, on.discard) {
  live texts = chips.filter(chip => chip.state is :unsaved).map(chip => copy chip.text)
  live keys = chips.filter(chip => not chip.is_red()).map(chip => sameness.key(chip.text))
  live has_short_ones = @texts.any(text => kind.fits(text))
  live has_removals = chips.any(chip => chip.state is :unremoved)

  <div class="alert danger stack" role="alert">
    <p>
      "A red {kind.name} isn't saved yet."
      if @has_removals { " One that's crossed out is still to be removed." }
      if @texts.any(text => not kind.fits(text)) {
        " A {kind.name} can have {kind.max_length} characters, so click a longer one to shorten it."
      }
      if @texts.any(text => @keys.has(sameness.key(text))) {
        " One that reads the same as another waits until that one is changed or removed."
      }
      if @has_short_ones and @keys.size >= kind.max_count {
        match kind {
          :topic => " The pool is full, so remove a topic to make room."
          :starter => " A topic holds {kind.max_count} starters, so remove one to make room."
        }
      }
    </p>
    <div class="row">
      if @has_short_ones or @has_removals { <button on.click={on.retry()}>"Try again"</button> }
      <button on.click={on.discard()}>"Discard the red ones"</button>
    </div>
  </div>
}
