// The pool or one topic's starters, as a field that saves each change, and a notice about any that
// aren't saved.
import ./chip_field { ChipField }
import ./host_lists { ListId, SavedList }
import ./outbox { Chip }
import ./saving
import ./unsaved_notice { UnsavedNotice }

// One that isn't open has no field, and draws just its red chips, with `closed_chip`.
pub view ListEditor(
  list: ListId,
  saved: SavedList,
  field_id: HtmlName,
  label: Text,
  chip: view(Chip),
  closed_chip: view(Chip),
  is_open: Bool = true,
) {
  live chips = saving.chips(list, saved)
  live red = @chips.filter(it => it.is_red())

  if is_open {
    <ChipField
      field_id={field_id}
      label={label}
      placeholder="Type a {list.noun()} and press Enter"
      items={@chips}
      chip={chip}
      on.change={saving.apply(list, saved, value)}
    />
  } else {
    for position, unsaved in @red key position { closed_chip(unsaved) }
  }
  if not @red.is_empty() {
    <UnsavedNotice
      list={list}
      chips={@chips}
      on.retry={saving.retry(list, saved)}
      on.discard={saving.discard_red(list, saved)}
    />
  }
}
