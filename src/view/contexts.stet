// The list on which contexts are selected.
part of view

const context_columns = [
  ui.TableColumn { title: "", width: :fixed(3) },
  ui.TableColumn { title: "Context", width: :weighted(1) },
  ui.TableColumn { title: "When", width: :weighted(3) },
]

fn contexts_tab(edit app: App) {
  ui.text(
    "Tick the contexts that a key has to be free in. With none ticked, it has to be free everywhere.",
    style: muted,
  )
  context_table(edit app)
  ui.separator()
  var keys: List<(Str, Str)> = [
    ("↑↓", "move"),
    ("space", "tick"),
    ("x", "untick all"),
    ("n", "new"),
  ]
  if app.keymap.contexts.get(app.context_row) is some(context)
      and app.keymap.is_unmatched(context) {
    unmatched_details(app, context)
    keys.push(("←→", "scroll details"))
  } else {
    ui.column(height: :at_most(6), () => known_facts(app))
  }

  if ui.is_pressed(:char(' ')) or ui.is_pressed(:enter) { app.toggle_context() }
  if ui.is_pressed(:char('x')) { app.untick_all() }
  if ui.is_pressed(:char('n')) { app.prompt = Prompt { purpose: :new_context } }
  hints(keys + [("q", "quit")])
}

fn known_facts(app: App) { ui.text("Facts: {app.known_facts.value}", style: muted) }

// This leaves four contexts in view on the smallest screen.
const max_detail_rows = 11

fn unmatched_details(app: App, context: Context) {
  place = if context.source is some(source) { " at {source.text()}" } else { "" }
  terms = condition_text.list_terms(app.keymap.unused_terms(context.condition), app.keymap.names)

  // It's named after the row, so that it starts at the top for another context.
  name = "details {app.context_row}"
  ui.scroll(name, takes_focus: false, height: :at_most(max_detail_rows), () => {
    ui.text("Unmatched{place}. No binding or rule has: {terms}", style: tone_style(:warning))
    known_facts(app)
  })

  if ui.is_pressed(:left) { ui.scroll_by(name, -1) }
  if ui.is_pressed(:right) { ui.scroll_by(name, 1) }
}

fn context_table(edit app: App) {
  contexts = app.keymap.contexts
  if contexts.is_empty() {
    ui.label("The files name no contexts. Press n to make one.")
    return ui.spacer()
  }

  app.context_row = ui.table_list(
    "contexts",
    context_columns,
    contexts.size,
    app.context_row,
    (row, column) => match column {
      0 => ui.label(if app.ticked.has(row) { "[x]" } else { "[ ]" })
      1 => ui.with_size(height: :fixed(1), (columns, _) => {
        ui.styled_text(context_name(contexts[row], app.keymap, columns), wraps: false)
      })
      else => ui.label(contexts[row].written_condition)
    },
  )
}
