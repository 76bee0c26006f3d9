// Says why some topics or starters are red, and what the host can do about them.
import ../../share/sameness
import ./host_lists { ListId }
import ./outbox { Chip }

pub view UnsavedNotice(list: ListId, chips: List<Chip>, on.retry, on.discard) {
  live limits = list.limits()
  live texts = chips.filter(chip => chip.state is :unsaved).map(chip => copy chip.text)
  live keys = chips.filter(chip => not chip.is_red()).map(chip => sameness.key(chip.text))
  live has_short_ones = @texts.any(text => @limits.fits(text))
  live has_removals = chips.any(chip => chip.state is :unremoved)

  <div class="alert danger stack" role="alert">
    <p>
      "A red {list.noun()} isn't saved yet."
      if @has_removals { " One that's crossed out is still to be removed." }
      if @texts.any(text => not @limits.fits(text)) {
        " A {list.noun()} can have {@limits.max_length} characters, so click a longer one to shorten it."
      }
      if @texts.any(text => @keys.has(sameness.key(text))) {
        " One that reads the same as another waits until that one is changed or removed."
      }
      if @has_short_ones and @keys.size >= @limits.max_count {
        if list is :pool(_) {
          " The pool is full, so remove a topic to make room."
        } else {
          " A topic holds {@limits.max_count} starters, so remove one to make room."
        }
      }
    </p>
    <div class="row">
      if @has_short_ones or @has_removals { <button on.click={on.retry()}>"Try again"</button> }
      <button on.click={on.discard()}>"Discard the red ones"</button>
    </div>
  </div>
}
