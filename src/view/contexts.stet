// The list on which contexts are selected.
part of view

const context_columns = [
  ui.TableColumn { title: "", width: :fixed(3) },
  ui.TableColumn { title: "Context", width: :weighted(1) },
  ui.TableColumn { title: "When", width: :weighted(3) },
]

fn contexts_tab(edit app: App) {
  ui.text(
    "Tick the contexts that a key has to be free in. With none ticked, it has to be free everywhere.",
    style: muted,
  )
  context_table(edit app)
  ui.separator()
  ui.column(height: :at_most(6), () => ui.text("Facts: {app.known_facts.value}", style: muted))

  if ui.is_pressed(:char(' ')) or ui.is_pressed(:enter) { app.toggle_context() }
  if ui.is_pressed(:char('x')) { app.untick_all() }
  if ui.is_pressed(:char('n')) { app.prompt = Prompt { purpose: :new_context } }
  hints([("↑↓", "move"), ("space", "tick"), ("x", "untick all"), ("n", "new"), ("q", "quit")])
}

fn context_table(edit app: App) {
  contexts = app.keymap.contexts
  if contexts.is_empty() {
    ui.label("The files name no contexts. Press n to make one.")
    return ui.spacer()
  }

  app.context_row = ui.table_list(
    "contexts",
    context_columns,
    contexts.size,
    app.context_row,
    (row, column) => match column {
      0 => ui.label(if app.ticked.has(row) { "[x]" } else { "[ ]" })
      1 => ui.with_size(height: :fixed(1), (columns, _) => {
        ui.styled_text(context_name(contexts[row], app.keymap, columns), wraps: false)
      })
      else => ui.label(contexts[row].written_condition)
    },
  )
}
