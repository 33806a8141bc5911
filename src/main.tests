// These tests run the real main on a fake terminal. Time is simulated, so waiting takes no time.
import sockets { FakeSignals }
import system { FakeDisk, FakeEnv, FakeLog, FakeStdin, FakeStdout }
import unix { FakeTerminal }

fn disk_with_bindings() -> FakeDisk {
  var disk = FakeDisk.new()
  disk.files["core.keys"] = copy "ctrl+s -> file.save".bytes
  disk
}

with Env = FakeEnv { vars: Map(), arguments: ["core.keys"] },
  Fs, Disk, FileInfo = disk_with_bindings(),
  Log = FakeLog.new(),
  Signals = FakeSignals.new(),
  Stdin = FakeStdin { input: [], stays_open: true },
  Stdout, Console = FakeStdout.new(),
  Terminal = FakeTerminal.new()

test "the bindings are listed, q quits, and the terminal is put back" {
  // If the q were lost, the program would rightly keep running.
  run_as_written()
  Stdin.after(2s, "q")
  expect main() == 0 and Terminal.mode is :normal
  expect Stdout.out.contains("file.save")
}

test "Ctrl-C isn't a success" {
  run_as_written()
  Stdin.after(1s, "\x03")
  expect main() == 130
}

test "the terminal is put back after SIGTERM" {
  run_as_written()  // If the signal were lost, the program would rightly keep running.
  Signals.after(1s, :term)
  _ = main()
  expect Terminal.mode is :normal and Signals.exit_signal == :term
}

test "it says so if there's no terminal" {
  Terminal.attached = false
  expect main() == 1 and Log.lines.any(line => line.contains("can't use the terminal"))
}

test "a mistake in a file stops it before it shows anything" {
  Fs.files["core.keys"] = copy "ctrl+s -> file.save\nctl+o -> file.open".bytes
  expect main() == 1 and Stdout.out.is_empty()
  expect Log.lines == ["core.keys:2: in 'ctl+o', expected ctrl, alt, shift or cmd before a +"]
}

test "so does a file that's missing" {
  Env.arguments = ["core.keys", "gone.keys"]
  expect main() == 1 and Stdout.out.is_empty()
  expect Log.lines == [`whatkey: "gone.keys": no such file or folder`]
}

test "so does a later file that isn't text, such as one in UTF-16" {
  Fs.files["team.keys"] = [0xff, 0xfe, 'f', 0, '1', 0]
  Env.arguments = ["core.keys", "team.keys"]
  expect main() == 1 and Stdout.out.is_empty()
  expect Log.lines is [line] and line.starts_with(`whatkey: "team.keys": `)
}

test "the mistakes of all the files are listed" {
  Fs.files["a.keys"] = copy "f1 help\nf2 -> rename\nf3 ->".bytes
  Fs.files["b.keys"] = copy "\nnever".bytes
  Env.arguments = ["a.keys", "core.keys", "b.keys"]
  expect main() == 1 and Stdout.out.is_empty()
  expect Log.lines == [
    "a.keys:1: expected KEYS -> COMMAND",
    "a.keys:3: expected a command after the ->",
    "b.keys:2: expected a fact at the end",
  ]
}

test "a long file is read to its end" {
  Fs.files["core.keys"] = copy "{"// {"-".repeat(97)}\n".repeat(20_000)}f1 help".bytes
  expect main() == 1 and Log.lines == ["core.keys:20001: expected KEYS -> COMMAND"]
}

test "with no files, it doesn't call every key free" {
  Env.arguments = []
  expect main() == 2 and Stdout.out.is_empty()
}

test "a file can't be given twice, under any name" {
  Env.arguments = ["core.keys", "./core.keys"]
  expect main() == 1 and Log.lines == ["whatkey: ./core.keys is given twice"]
}

test "a later file wins a tie" {
  run_as_written()
  Fs.files["team.keys"] = copy "ctrl+s -> sort".bytes
  Env.arguments = ["team.keys", "core.keys"]
  Stdin.after(1s, "3")
  Stdin.after(2s, "q")
  expect main() == 0 and Stdout.out.contains("There file.save runs, as it was loaded later.")
}

test "a line that was commented out with # is refused" {
  Fs.files["core.keys"] = copy "# ctrl+s -> file.save\n  # a note\n# -> comment.toggle".bytes
  Stdin.after(1s, "q")
  expect main() == 1 and Stdout.out.is_empty()
  expect Log.lines == List.filled_by(3, at => {
    "core.keys:{at + 1}: a line can't begin with #, since // starts a comment and the key is spelled shift+3 here"
  })
}

test "a context with a second colon is refused" {
  line = each("context Edit: mode == ui:edit", "context A: B: dialog")
  Fs.files["core.keys"] = copy "f1 -> help\n{line}".bytes
  Stdin.after(1s, "q")
  expect main() == 1 and Stdout.out.is_empty()
  expect Log.lines
    == ["core.keys:2: expected just one :, since neither a name nor a condition can have one"]
}

test "a context can't have a name that stands for every situation" {
  name = each("Anywhere", "all")
  Fs.files["core.keys"] = copy "f1 -> help\ncontext {name}: dialog".bytes
  Stdin.after(1s, "q")
  expect main() == 1 and Stdout.out.is_empty()
  expect Log.lines
    == ["core.keys:2: '{name}' can't name a context, since it stands for every situation"]
}

// Returns all that was written after the program left its own screen.
fn printed() -> Text {
  output = Stdout.out.utf8_lossy()
  (_, some(after)) = output.cut_text("\x1b[?1049l") else panic("the screen wasn't restored")
  "{after}"
}

const demo_files = embed "../demo/"

fn give_the_demo() {
  for (name, bytes) in demo_files { Fs.files["demo/{name}"] = copy bytes }
  Env.arguments = demo_files.map(file => "demo/{file.0}")
}

// A second passes after each, so that an Esc isn't read as Alt with the next key.
fn type_in(keys: [Str]) {
  run_as_written()
  for at, typed in keys { Stdin.after(1s * (at + 1), typed) }
}

test "the changes are printed in order of loading, after q or Ctrl-C, and no file changes" {
  (key, code) = each(("q", 0), ("\x03", 130))
  give_the_demo()
  files = copy Fs.files
  type_in([
    "bf2 -> a\r1bctrl+e -> edit.comment when selection // for review\r1/insert_link\rd1\x1b",
    "/fill_down\re\x15ctrl+shift+d -> table.fill_down when selection == table\r1\x1b",
    "d",
    key,
  ])
  expect main() == code and Terminal.mode is :normal and Fs.files == files
  expect printed() == """
    demo/tables.keys:1
    - ctrl+d     -> table.fill_down when selection == table
    + ctrl+shift+d -> table.fill_down when selection == table
    demo/text.keys:4
    - ctrl+k     -> text.insert_link when focus == editor and selection == text
    new:1
    + ctrl+e -> edit.comment when selection // for review

    """
}

test "nothing is printed for a change that was undone, refused or still being typed" {
  type_in(each(["", "q"], ["du", "q"], ["e\x15never dialog\r\x1b", "q"], ["bf1 -> a", "\x03"]))
  _ = main()
  expect printed() == ""
}

test "a printed line keeps its tabs, but can't control the terminal" {
  Fs.files["core.keys"] = copy "f1\t-> help // \x1b[2Jé".bytes
  type_in(["d", "q"])
  expect main() == 0 and printed() == "core.keys:1\n- f1\t-> help // \u{fffd}[2Jé\n"
}

test "the changes aren't lost to SIGTERM" {
  type_in(["d"])
  Signals.after(2s, :term)
  _ = main()
  expect printed() == "core.keys:1\n- ctrl+s -> file.save\n" and Signals.exit_signal == :term
}
