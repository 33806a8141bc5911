// The list of commands, and its search.
part of view

const command_columns = [
  ui.TableColumn { title: "Command", width: :weighted(4) },
  ui.TableColumn { title: "Keys", width: :weighted(3) },
  ui.TableColumn { title: "When", width: :weighted(5) },
  ui.TableColumn { title: "Wins", width: :fixed(9) },
]

table standing_style(standing: Standing) -> Style {
  :inactive         => muted
  :always_wins      => Style { color: :green }
  :sometimes_hidden => Style { color: :yellow }
  :always_hidden    => Style { color: :red }
}

fn commands_tab(edit app: App) {
  search_line(edit app)
  if app.matches.is_empty() {
    ui.label("No command matches.")
    ui.spacer()
  } else {
    command_table(edit app)
  }

  if ui.is_pressed(:escape) {
    app.search("")
    app.is_searching = false
  }

  if app.is_searching {
    hints([("↑↓", "move"), ("enter", "open"), ("esc", "clear")])
  } else {
    if ui.is_pressed(:char('/')) { app.is_searching = true }
    if ui.is_pressed(:enter) { app.open_match() }
    if app.matches.get(app.match_row) is some(id) { binding_keys(edit app, id) }
    add_key(edit app)
    hints(
      [("↑↓", "move"), ("enter", "open"), ("/", "search")]
        + binding_hints
        + [add_hint, ("q", "quit")]
    )
  }
}

fn search_line(edit app: App) {
  ui.row(gap: 1, () => {
    ui.label("Search:", style: muted)
    if app.is_searching {
      var query = copy app.query
      if ui.text_input("query", edit query) { app.open_match() }
      app.search(query)
    } else {
      ui.label(app.query, width: :fill)
    }

    ui.label("{app.matches.size} of {app.keymap.bindings.size}", style: muted)
  })
}

fn command_table(edit app: App) {
  app.match_row = ui.table_list(
    "commands",
    command_columns,
    app.matches.size,
    app.match_row,
    takes_focus: false,
    (row, column) => {
      id = app.matches[row]
      binding = app.keymap.bindings[id]
      match column {
        // The mark comes first, so that a name that's cut short keeps it.
        0 => ui.label("{if binding.origin == :loaded { "" } else { "* " }}{binding.command}")
        1 => ui.label(strokes.spell(binding.keys), style: keys_style)
        2 => ui.label(binding.written_condition)
        else => {
          standing = winners.standing(app.keymap, id, app.selected.union)
          ui.label(pages.word_under_wins(standing), style: standing_style(standing))
        }
      }
    },
  )
}
