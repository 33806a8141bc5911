// whatkey FILE...
//
// Loads binding files, and browses their shortcuts until the user quits. Then it prints the
// changes that were tried.
import cli
import io
import printf
import screen_io { ScreenIo }
import serving
import system
import tasks
import terminal
import extra/term_ui as ui
import ./app { App }
import ./binding_files
import ./changes { Change }
import ./file_lines { BindingFile }
import ./view

// Browses an application's keyboard shortcuts.
data Options {
  files: Files,  // binding files
}

type Files = List<cli.File> where it.size > 0

Options is cli.Cli { files as "FILE" }

// How long the program has to finish after a signal such as SIGTERM.
const time_to_stop = 5s

// With kitty's protocol, a terminal can tell Ctrl-Shift-K from Ctrl-K. Without the mouse, a command
// can be selected and copied as usual.
fn screen_options() -> ui.Options { ui.Options { kitty_keyboard: true, uses_mouse: false } }

// Any answer may take long, so the view pauses now and then to let a signal in. That stops it, and
// `ui.run` puts the state back as it was before the key. The keys that were typed since are
// dropped.
fn show(edit state: view.State, edit provider: ui.ViewProvider) {
  if tasks.is_canceled() { return }
  serving.yielding_cancelable(() => with ui.View = edit provider { view.show(edit state) })
}

// Takes over the terminal, runs the view until it ends, and then puts the terminal back.
fn run_on_screen(edit state: view.State) -> ui.Ending {
  (ending, received) = terminal.full_screen(time_to_stop, screen => with ScreenIo = screen.io() {
    ui.run(
      edit state,
      screen_options(),
      (edit draft, edit provider) => show(edit draft, edit provider),
    )
  })

  // If a signal stopped the program, it exits by that signal once main has returned.
  if received is some(signal) { Signals.exit_with_signal(signal) }
  ending
}

// Each of the file's bindings would clash with itself.
type GivenTwice { name: Text }

fn read_files(given: [cli.File]) -> List<BindingFile> {
  // No file is skipped or moved.
  claim if succeeds {
    result.map(file => file.name) == given.map(file => file.text())
  }

  var files = List<BindingFile>(), seen = Set<(Int, Int)>()
  for file in given {
    if io.stat(file.path()) is some(stat) {
      if seen.has((stat.device, stat.inode)) { fail GivenTwice { name: file.text() } }
      seen.add((stat.device, stat.inode))
    }

    files.push(BindingFile { name: file.text(), text: io.read_text(file.path()) })
  }

  files
}

// A team's comment could hold an escape that erases a line from the terminal.
fn printable(line: Str) -> Text {
  line.split('\t').map(part => printf.replace_control_chars(part)).join("\t")
}

fn print_changes(changes: [Change]) {
  for (_, line) in changes.flat_map(change => change.lines()) { Console.print(printable(line)) }
}

fn main() -> u8 {
  options = cli.read<Options>("whatkey") catch e { return cli.report(e) }
  files = read_files(options.files) catch e {
    return match e {
      io.Error(reason) => io.report(1, "whatkey: {reason}")
      GivenTwice(file) => io.report(1, "whatkey: {file.name} is given twice")
    }
  }

  keymap = binding_files.parse(files) catch e {
    for problem in e.problems { Log.line(system.unquoted_line(problem.text())) }
    return 1
  }

  var state = view.State { app: App.new(keymap) }
  ending = run_on_screen(edit state) catch e {
    return io.report(1, "whatkey: can't use the terminal: {e}")
  }

  print_changes(state.app.changes.list())
  match ending {
    :quit => 0
    :interrupted => 130  // as a shell reports Ctrl-C
  }
}
