// What the screen shows, and what each key does.
import extra/term_ui as ui
import ./app { App }
import ./strokes

const command_columns = [
  ui.TableColumn { title: "Command" },
  ui.TableColumn { title: "Keys" },
  ui.TableColumn { title: "When" },
]

pub fn show(edit app: App) {
  bindings = app.keymap.bindings
  app.selected = ui.table_list(
    "commands",
    command_columns,
    bindings.size,
    app.selected,
    (row, column) => {
      binding = bindings[row]
      ui.label(match column {
        0 => binding.command
        1 => strokes.spell(binding.keys)
        else => binding.written_condition
      })
    },
  )

  if ui.is_pressed(:char('q'), help: "quit") { ui.quit() }
  ui.key_help()
}
