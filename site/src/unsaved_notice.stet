// Says why some topics or starters are red, and what the host can do about them.
import ./list_changes { Kind }

pub view UnsavedNotice(kind: Kind, texts: List<Text>, is_full: Bool, on.retry, on.discard) {
  live has_short_ones = texts.any(text => kind.fits(text))

  <div class="alert danger stack" role="alert">
    <p>
      "A red {kind.name} isn't saved yet."
      if texts.any(text => not kind.fits(text)) {
        " A {kind.name} can have {kind.max_length} characters, so click a longer one to shorten it."
      }
      if @has_short_ones and is_full {
        match kind {
          :topic => " The pool is full, so remove a topic to make room."
          :starter => " A topic holds {kind.max_count} starters, so remove one to make room."
        }
      }
    </p>
    <div class="row">
      if @has_short_ones { <button on.click={on.retry()}>"Try again"</button> }
      <button on.click={on.discard()}>"Discard the red ones"</button>
    </div>
  </div>
}
