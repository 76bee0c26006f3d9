// An edit to a list of texts, and what some edits make of one.
import ../../share/sameness

pub type ListEdit =
  | addition(text: Text)
  | removal(original: Text)
  | correction(original: Text, text: Text)

// Puts a text in the list, in place of the original if there is one.
pub fn writing(take text: Text, in_place_of: Text?) -> ListEdit {
  if in_place_of is some(original) { :correction(original, text) } else { :addition(text) }
}

// What it takes out of the list.
pub fn ListEdit.original(self) -> Text? {
  match self {
    :removal(original) | :correction(original, _) => original
    :addition(_) => none
  }
}

// What it puts in.
pub fn ListEdit.text(self) -> Text? {
  match self {
    :addition(text) | :correction(_, text) => text
    :removal(_) => none
  }
}

pub fn ListEdit.replaces_one_of(self, list: [Text]) -> Bool {
  @original() is some(original) and list.has(original)
}

pub fn originals(edits: [ListEdit]) -> List<Text> { edits.filter_map(it => it.original()) }

pub fn texts(edits: [ListEdit]) -> List<Text> { edits.filter_map(it => it.text()) }

// Each correction's original, by its new text.
pub fn corrections(edits: [ListEdit]) -> Map<Text, Text> {
  var found = Map<Text, Text>()
  for next in edits {
    if next is :correction(original, text) { found[text] = original }
  }

  found
}

// Returns the list as it will be once these edits have been saved, which happens all at once.
pub fn once_saved(list: [Text], edits: [ListEdit]) -> List<Text> {
  removed = originals(edits)
  kept = list.filter(text => not removed.has(text))
  kept + texts(edits).filter(text => not kept.has(text))
}

// For when something else takes these texts out of the list. A correction of one becomes an
// addition, and a removal of one has nothing left to do.
pub fn without_originals(edits: [ListEdit], taken: [Text]) -> List<ListEdit> {
  edits.filter_map(it => if it.replaces_one_of(taken) {
    ListEdit.addition(try it.text())
  } else {
    it
  })
}

// Returns edits that do at once what these do in turn.
pub fn combined(first: [ListEdit], second: [ListEdit]) -> List<ListEdit> {
  changed_again = originals(second)
  first.filter(it => it.text() is not some(text) or not changed_again.has(text))
    + second.filter_map(later => chained(first, later))
}

// If `later` changes what one of `first` wrote, returns the one edit that does both. That's none if
// it removes an addition.
fn chained(first: [ListEdit], later: ListEdit) -> ListEdit? {
  between = later.original() else return later
  earlier = first.first_where(it => it.text() == between) else return later
  if later.text() is some(text) {
    writing(text, earlier.original())
  } else {
    :removal(try earlier.original())
  }
}

pub fn keys_of(list: [Text]) -> Set<Text> { Set.of(list.map(text => sameness.key(text))) }

// Returns the position of an edit whose text would be a repeat. It wasn't one when it was entered,
// but becomes one if what gave up those words stays. Of two edits to the same words, it's the
// earlier.
pub fn find_repeat(list: [Text], edits: [ListEdit]) -> Size? {
  removed = originals(edits)
  var keys = keys_of(list.filter(text => not removed.has(text)))
  for position, next in reverse edits {
    if next.text() is some(text) and not keys.add(sameness.key(text)) { return position }
  }

  none
}
