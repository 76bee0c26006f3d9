// Topics or starters as chips, and a field to write another in. This isn't combobox's MultiSelect,
// since that ends an entry at each comma or semicolon, and these are sentences.
import unicode
import widgets/list_keys
import ../../share/sameness
import ./outbox { Change, Chip }

pub view ChipField(
  field_id: HtmlName,
  label: Text,
  placeholder: Text,
  items: List<Chip>,
  on.change: Change,
  chip: view(Chip),
) {
  var typed = ""
  var opened: Chip? = none  // It's still one of `items` until its correction is entered.
  var announcement = ""

  // It may have been saved or turned red since it was opened.
  live correcting = @opened.map(was => {
    if items.has(was) { was } else { items.last_where(item => item.text == was.text) else was }
  })

  live shown = items.filter(item => @correcting != item)

  // Once it has been read out, it would only be stale text for a screen reader to come across.
  task forget_announcement {
    run while not @announcement.is_empty()
    restart on @announcement

    await sleep(10s)
    @announcement = ""
  }

  fn report(change: Change) {
    entered = if change.corrected is some((_, text)) { [text] + change.added } else { change.added }
    new = entered.filter(text => not items.any(item => item.text == text))
    gone = change.removed.map(item => item.text)
    if not gone.is_empty() { @announcement = "Removed: {gone.join(". ")}" }
    if not new.is_empty() { @announcement = "Added: {new.join(". ")}" }
    if entered.size + gone.size > 0 { on.change(change) }
  }

  // Enters what's in the field, in the same change as anything else that's added or removed.
  fn enter(take added: List<Text> = [], take removed: List<Chip> = []) {
    // An older topic may have nothing visible, and opening it mustn't remove it.
    if not sameness.looks_blank(@typed) or @correcting?.text == @typed {
      added.push(unicode.trim(@typed))
    }

    var corrected: (Chip, Text)? = none
    if @correcting is some(original) {
      if added.is_empty() {
        removed.push(original)
      } else {
        // If a list is pasted over it, its correction is the first line, unless one is unchanged.
        corrected = (original, added.remove(added.find(original.text) else 0))
      }
    }

    report(Change { removed, corrected, added })
    clear()
  }

  fn clear() {
    @typed = ""
    @opened = none
  }

  fn correct(item: Chip) {
    enter()
    @typed = item.text
    @opened = item
    @announcement = "Editing: {item.text}"
    Window.focus(field_id)
    Window.place_caret(field_id, item.text)
  }

  fn remove(item: Chip) {
    enter(removed: [item])
    Window.focus(field_id)
  }

  // The browser would run a list's lines together, so it's only left to paste part of one item.
  fn paste(event: TextEvent) {
    text = event.text.replace("\r", "\n")
    lines = text.lines()
      .map(line => Text(unicode.trim(line)))
      .filter(line => not sameness.looks_blank(line))
    (start, end) = event.selection else (@typed.size, @typed.size)
    unselected = "{@typed[..start]}{@typed[end..]}"
    is_alone = sameness.looks_blank(unselected)
    if lines.size > 1 or (is_alone and text.has('\n')) {
      event.prevent_default()
      @typed = unselected
      if is_alone { enter(added: lines) } else { report(Change { added: lines }) }
    }
  }

  fn press_in_field(event: KeyEvent) {
    match event.key {
      "Enter" => enter()
      "Escape" if @correcting is not none => clear()
      "Backspace" if @typed.is_empty() and not event.repeat => {
        if @correcting is none and @shown.last() is some(last) { correct(last) } else { enter() }
      }
      "ArrowLeft" if @typed.is_empty() and not @shown.is_empty() => focus_place(@shown.size - 1)
      else => return
    }

    event.prevent_default()
  }

  fn press_on_chip(event: KeyEvent, position: Size, item: Chip) {
    if list_keys.move_for(event.key, :row) is some(move) {
      focus_place(
        list_keys.item_after(move, position, @shown.size + 1, :stop, _ => true) else position
      )
    } else {
      match event.key {
        "Backspace" => correct(item)
        "Delete" => remove(item)
        else => return
      }
    }

    event.prevent_default()
  }

  // The field's place is after the last chip's.
  fn focus_place(position: Int) {
    if position < @shown.size {
      Window.focus_match("#{field_id}-chips .chip-remove", position)
    } else {
      Window.focus(field_id)
    }
  }

  // A field that's blurred and still has the focus was left for another window, perhaps to copy the
  // rest of the item.
  fn leave() {
    if not Window.find("#{field_id}", "id").any(found => found.1) { enter() }
  }

  <div id="{field_id}-chips" class="multi-select" on.click={Window.focus(field_id)}>
    for position, item in @shown key (item.text, item.state is :unsaved) {
      // A press keeps the focus in the field, or entering its text would move the chips mid-click.
      <span
        class="chip"
        class.unremoved={item.state is :unremoved}
        on.mousedown={event.prevent_default()}
      >
        <button class="plain" tabindex="-1" on.click={correct(item)}>chip(item)</button>
        <button
          class="chip-remove"
          tabindex="-1"
          aria-label="Remove: {item.text}"
          on.click={remove(item)}
          on.keydown={press_on_chip(event, position, item)}
        >
          "×"
        </button>
      </span>
    }
    <input
      id={field_id}
      aria-label={label}
      placeholder={placeholder}
      autocomplete="off"
      value={edit @typed}
      on.keydown={press_in_field(event)}
      on.paste={paste(event)}
      on.blur={leave()}
    />
    <span class="sr-only" role="status">{@announcement}</span>
  </div>
}
