// What the screen shows, and what each key does.
part view/changes, view/clashes, view/commands, view/contexts, view/keys, view/page, view/paste

import extra/term_ui as ui
import extra/tui { Run, Style }
import ./app { App, Prompt, Purpose, Tab, Visit }
import ./boards { Board }
import ./condition_text
import ./conflicts { Conflict }
import ./explorer { Explorer }
import ./file_lines
import ./free_keys { Usage }
import ./keyboard
import ./keymap { BindingId, Context, Keymap, all_name }
import ./pages { Entry, Line, Report, Tone }
import ./pressed
import ./strokes { Modifier, Stroke }
import ./winners { Standing }

const program_name = "What This Key Does"
const muted = Style { dim: true }
const keys_style = Style { color: :cyan }
const unmatched_mark = Run { text: " ?", style: Style { color: :yellow, bold: true } }

// The editor follows the cursor in a binding's prompt, as `check_pastes` explains.
pub data State { app: App, editor: tui.Editor = tui.Editor.new([]) }

// This runs several times for each key, so it changes the state only inside a handler.
pub fn show(edit state: State) {
  edit app = state.app
  header(edit app)
  if app.trail.last() is some(visit) {
    opened_page(edit app, visit)
  } else {
    match copy app.showing {
      :commands => commands_tab(edit app)
      :keys(board) => keys_tab(edit app, board)
      :clashes(rows) => clashes_tab(edit app, rows)
      :contexts => contexts_tab(edit app)
      :changes(report) => changes_tab(edit app, report)
    }
  }

  if ui.is_pressed(:char('q')) { ui.quit() }
  prompt_dialog(edit app, edit state.editor)
}

fn header(edit app: App) {
  ui.row(gap: 1, () => {
    for at, tab in Tab.all {
      style = if tab == app.showing.tab() {
        Style { color: :black, background: :cyan, bold: true, underline: true }
      } else {
        Style {}
      }

      count = match tab {
        :clashes => " ({app.conflicts.size})"
        :changes => " ({app.changes.count()})"
        :commands | :keys | :contexts => ""
      }

      ui.label(" {at + 1} {tab.title}{count} ", style: style)
      if ui.is_pressed(:char(Char(u8('1') + u8(at)))) { app.show_tab(tab) }
    }

    ui.with_size(height: :fixed(1), (columns, _) => {
      if columns >= program_name.size { ui.label(program_name, style: muted, align: :right) }
    })
  })

  ui.with_size(
    height: :fixed(1),
    (columns, _) => ui.styled_text(selection_row(app, columns), wraps: false),
  )

  answers_for_ticks = app.showing is not :contexts or not app.trail.is_empty()
  if answers_for_ticks and app.has_unmatched_tick() {
    ui.label(
      "A ticked context is unmatched: taken keys may look free. See the Contexts tab.",
      style: unmatched_mark.style,
    )
  }

  ui.separator()
}

fn selection_row(app: App, columns: Size) -> List<Run> {
  var runs: List<Run> = [Run { text: "Selected contexts: ", style: muted }]
  if app.selected.is_everything { return runs + [Run { text: all_name }] }

  for at, context in app.selected.contexts {
    if at > 0 { runs.push(Run { text: ", " }) }
    room = columns - tui.row_width(runs)
    if room < 0 { break }

    // A row that's too long has an ellipsis in its last column.
    runs.append(context_name(context, app.keymap, room - 1))
  }

  runs
}

// An unmatched context's name is cut short if that's what it takes to keep its mark in view.
fn context_name(context: Context, keymap: Keymap, columns: Int) -> List<Run> {
  if not keymap.is_unmatched(context) { return [Run { text: context.name }] }
  name = tui.truncate(context.name, max(columns - unmatched_mark.text.size, 1))
  [Run { text: name }, unmatched_mark]
}

const example_binding = "ctrl+e -> edit.comment when selection"

table title_and_example(purpose: Purpose) -> (Str, Str) {
  :go_to_keys      => ("Go to keys", "ctrl+k ctrl+s")
  :new_context     => ("New context", "selection == table and not dialog")
  :new_binding     => ("New binding", example_binding)
  :edit_binding(_) => ("Edit binding", example_binding)
}

// This leaves the header in view on the smallest screen, however long a reason is.
const max_dialog_rows = 16

fn prompt_dialog(edit app: App, edit editor: tui.Editor) {
  var prompt = app.prompt else return
  (title, example) = title_and_example(prompt.purpose)
  ui.dialog("prompt", title, width: :fixed(70), height: :at_most(max_dialog_rows), () => {
    if prompt.purpose is :new_binding | :edit_binding(_) { check_pastes(edit prompt, edit editor) }
    is_submitted = ui.text_input("text", edit prompt.text, placeholder: example)
    ui.text(prompt.mistake, style: tone_style(:bad))
    app.prompt = prompt
    if is_submitted { app.submit_prompt() }
    if ui.is_pressed(:escape) { app.prompt = none }

    // The next prompt starts afresh, even if it has the same text.
    if app.prompt is none { editor = tui.Editor.new([]) }
    hints([("enter", "accept"), ("esc", "cancel")])
  })
}

// The last row, which has each key and what it does.
fn hints(keys: [(Str, Str)]) {
  ui.separator()
  ui.styled_text(hint_runs(keys), wraps: false)
}

fn hint_runs(keys: [(Str, Str)]) -> List<Run> {
  keys.flat_map(((key, action)) => [
    Run { text: key, style: Style { bold: true } },
    Run { text: " {action}  ", style: muted },
  ])
}
