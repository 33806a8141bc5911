// What the screen shows, and what each key does.
part view/commands, view/page

import extra/term_ui as ui
import extra/tui { Run, Style }
import ./app { App, Visit }
import ./free_keys
import ./pages { Entry, Line, Tone }
import ./strokes
import ./winners { Standing }

const muted = Style { dim: true }

// This runs several times for each key, so it changes the state only inside a handler.
pub fn show(edit app: App) {
  if app.trail.last() is some(visit) {
    opened_page(edit app, visit)
  } else {
    commands_tab(edit app)
  }

  if ui.is_pressed(:char('q')) { ui.quit() }
}

// The last row, which has each key and what it does.
fn hints(keys: [(Str, Str)]) {
  ui.separator()
  runs = keys.flat_map(((key, action)) => [
    Run { text: key, style: Style { bold: true } },
    Run { text: " {action}  ", style: muted },
  ])
  ui.styled_text(runs, wraps: false)
}
