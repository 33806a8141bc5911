// The changes that are being tried, and their effect.
part of view

fn changes_tab(edit app: App, report: Frozen<Report>) {
  entries = report.entries
  if entries.is_empty() {
    ui.text("There are no changes. Trying one changes no files.")
    ui.text("On a binding, in the Commands tab or on its page, e edits it and d removes it.")
    ui.text("On the Commands tab, the Keys tab or a key's page, b adds one.")
    ui.spacer()
    return hints([("q", "quit")])
  }

  effect = report.effect
  ui.label(
    "New rows: {effect.new_rows.size}   Gone rows: {effect.gone_rows.size}   Possible slips: {effect.slips.size}",
    style: Style { bold: true },
  )

  app.change_row = ui.list("changes", entries.size, app.change_row, at => entry_rows(entries[at]))
  entry = entries[app.change_row]
  if ui.is_pressed(:char('u')) and entry.change is some(slot) { app.undo(slot) }
  if ui.is_pressed(:enter) and entry.link is some(subject) { app.open(subject) }
  hints([("↑↓", "move"), ("enter", "open a › line"), ("u", "undo a change"), ("q", "quit")])
}

const binding_hints: List<(Str, Str)> = [("e", "edit"), ("d", "remove")]

fn binding_keys(edit app: App, id: BindingId) {
  if ui.is_pressed(:char('e')) {
    app.prompt = Prompt { purpose: :edit_binding(id), text: app.keymap.bindings[id].written }
  }

  if ui.is_pressed(:char('d')) { app.remove_binding(id) }
}

const add_hint: (Str, Str) = ("b", "add")

fn add_key(edit app: App, keys: [Stroke] = []) {
  if not ui.is_pressed(:char('b')) { return }
  text = if keys.is_empty() { "" } else { "{strokes.spell(keys)} -> " }
  app.prompt = Prompt { purpose: :new_binding, text }
}
