// What the screen shows, and what each key does.
import extra/term_ui as ui
import ./app { App }
import ./strokes

const command_columns = [ui.TableColumn { title: "Command" }, ui.TableColumn { title: "Keys" }]

pub fn show(edit app: App) {
  bindings = app.keymap.bindings
  app.selected = ui.table_list(
    "commands",
    command_columns,
    bindings.size,
    app.selected,
    (row, column) => {
      binding = bindings[row]
      ui.label(if column == 0 { binding.command } else { strokes.spell(binding.keys) })
    },
  )

  if ui.is_pressed(:char('q'), help: "quit") { ui.quit() }
  ui.key_help()
}
