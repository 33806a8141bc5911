// The list of the clashes in the selected contexts, and of every shortcut that starts a longer one.
part of view

const conflict_columns = [
  ui.TableColumn { title: "Keys", width: :weighted(3) },
  ui.TableColumn { title: "This", width: :weighted(4) },
  ui.TableColumn { title: "", width: :fixed(6) },
  ui.TableColumn { title: "That", width: :weighted(4) },
  ui.TableColumn { title: "Longer keys", width: :weighted(3) },
]

fn clashes_tab(edit app: App, shown: Frozen<List<Conflict>>) {
  if app.conflicts.is_empty() {
    ui.text(
      "No bindings clash, and no shortcut is the start of a longer one.",
      style: tone_style(:good),
    )
    ui.spacer()
    return hints([("q", "quit")])
  }

  ui.label(caption(app, shown.size), style: muted)
  if shown.is_empty() {
    ui.text("None is shown, since none of those contexts can have both of a pair active.")
    ui.spacer()
    return hints([("q", "quit")])
  }

  app.conflict_row = ui.table_list(
    "clashes",
    conflict_columns,
    shown.size,
    app.conflict_row,
    (row, column) => conflict_cell(app.keymap.value, shown[row], column),
  )

  conflict = shown[app.conflict_row]
  ui.separator()
  ui.column(height: :fixed(6), () => {
    for line in pages.conflict_lines(app.keymap.value, conflict, app.selected.value) {
      line_rows(line)
    }
  })

  if ui.is_pressed(:enter) { app.open(:binding(conflict.behind)) }
  hints([("↑↓", "move"), ("enter", "open"), ("q", "quit")])
}

fn caption(app: App, shown: Size) -> Text {
  total = app.conflicts.size
  rows = "{total} {if total == 1 { "row" } else { "rows" }}"
  if app.selected.is_everything { return "{rows}, for every situation." }
  "{shown} of {rows}, for the selected contexts."
}

fn conflict_cell(keymap: Keymap, conflict: Conflict, column: Size) {
  (ahead, behind) = (keymap.bindings[conflict.ahead], keymap.bindings[conflict.behind])
  match column {
    0 => ui.label(strokes.spell(ahead.keys), style: keys_style)
    1 => ui.label(ahead.command)
    2 if conflict.is_clash => ui.label("hides", style: tone_style(:bad))
    2 => ui.label("starts", style: tone_style(:warning))
    3 => ui.label(behind.command)
    else => ui.label(
      if ahead.keys == behind.keys { "" } else { strokes.spell(behind.keys) },
      style: keys_style,
    )
  }
}
