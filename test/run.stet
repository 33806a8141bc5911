// Types into the built program, PROGRAM, on a terminal of its own: on the demo, on an application
// with 10,000 bindings from 40 teams, and on files that could keep it busy.
import exec
import io
import net
import random
import settings
import tasks
import unix { SignalKind }
import extra/tui

const demo_files = embed "../demo/"

// What a terminal sends for each key. Enter is "\r".
const down = "\x1b[B"
const right = "\x1b[C"
const home = "\x1b[H"
const end = "\x1b[F"
const ctrl_k = "\x0b"
const ctrl_s = "\x13"
const ctrl_t = "\x14"
const clear_line = "\x15"

data File { name: Text, text: Text }

fn one_file(lines: [Text]) -> List<File> { [File { name: "app.keys", text: lines.join("\n") }] }

// The keys to type, and a text that they have to bring up.
type Step = (Text, Text)

// Plays the program's output on `screen`, which is a terminal emulator, until that shows `text`.
fn wait_for(terminal: net.Conn, edit screen: tui.Pane, text: Str) {
  while not screen.frame(0).text().contains(text) {
    output = tasks.limit_waits(30s, () => terminal.next()) catch _ { none }
    _ = screen.push(output else panic("it didn't show {text}, but {screen.frame(0).text()}"))
  }
}

// How a run ends: by q, or by a signal that comes half a second after some last keys.
type Ending = quit | signaled(SignalKind, keys: Text)

// Saves the files, runs the program on them, and takes the steps and then the quick ones, which
// have a second each. Returns what's left on the terminal at the end.
fn play(files: [File], steps: [Step] = [], quick: [Step] = [], ending: Ending = :quit) -> Text {
  for file in files { io.save("./{file.name}", file.text, durable: false) }
  names = files.map(file => file.name)
  program = settings.program("PROGRAM") else panic("PROGRAM isn't set")
  options = exec.Start {
    input: :terminal,
    output: :terminal,
    rows: 24,
    columns: 80,
    input_permit: exec.any_input(),
  }

  :started(child) =
    exec.start("{program} {exec.any_argument(names)}", options) else panic("it didn't start")
  terminal = Exec.stream(child, :input) else panic("it has no terminal")

  var screen = tui.Pane.new(80, 24, 0)
  for at, (keys, text) in steps + quick {
    start = Clock.monotonic()
    terminal.add(keys.bytes)
    wait_for(terminal, edit screen, text)
    time = Clock.monotonic() - start
    Console.print("{time.ms()} ms until: {text}")
    if at >= steps.size and time >= 1s { panic("it took a second to show {text}") }
  }

  match ending {
    :quit => terminal.add("q".bytes)
    :signaled(signal, keys) => {
      terminal.add(keys.bytes)
      _ = tasks.sleep(500ms)
      if Exec.signal(child, signal, false) is not :done { panic("it couldn't be signaled") }
    }
  }

  // Read to the end, since it can't end while the terminal's buffer is full.
  asked = Clock.monotonic()
  while tasks.limit_waits(30s, () => terminal.next()) is some(output) { _ = screen.push(output) }
  is_as_asked = match (ending, exec.wait_for_end(child)) {
    (:quit, :exited(0)) => true
    (:signaled(signal, _), :killed(number)) =>
      128 + number == signal.exit_code() and Clock.monotonic() - asked < 5s
    else => false
  }

  if not is_as_asked {
    panic("it didn't end cleanly, but with {screen.frame(0).text().trim()}")
  }

  screen.frame(0).text()
}

fn browse_the_demo() {
  left = play(demo_files.map(((name, bytes)) => File { name, text: bytes.utf8_lossy() }), [
    ("", "Clashes (13)"),
    ("/dup\r", "hidden by table.fill_down"),
    ("2{ctrl_t}", "also the start of 5 longer shortcuts"),
    ("\r", "ctrl+t c "),
    ("3", "for example"),
    ("4 2/ctrl+r\r", "Free in every selected context."),
    ("bview.reload // for review\r", "view.reload is new: always"),
  ])
  if left.trim() != "new:1\n+ ctrl+r -> view.reload // for review" { panic("it printed {left}") }
}

// A mode is never off, and a fact that all the teams share may rule out one of its values.
fn mode_rules(mode: Str, edit rng: random.Rng) -> Text {
  choice = "always {mode} == a or {mode} == b\n"
  if rng.chance(0.5) { return choice }
  shared = ["panel", "dialog", "not panel", "not dialog"][rng.below(4)]
  "{choice}never {shared} and {mode} == {["a", "b"][rng.below(2)]}\n"
}

// A team has a panel, ten facts and four modes of its own. It takes five bindings on Esc, fifty
// after Ctrl-K, and the rest anywhere.
fn team_file(team: Int, edit rng: random.Rng) -> Text {
  var text = "context Panel {team}: panel == p{team} and not dialog\n"
  text.add("never t{team}.f0 and dialog\nalways not t{team}.f1 or panel == p{team}\n")
  text.add("never t{team}.f2 and t{team}.f3\n")
  for mode in 0..4 { text.add(mode_rules("t{team}.m{mode}", edit rng)) }

  for number in 0..250 {
    modifiers = ["ctrl", "alt", "ctrl+shift", "ctrl+alt", "alt+shift", "cmd"][rng.below(6)]
    at = rng.below(36)
    stroke = "{modifiers}+{"abcdefghijklmnopqrstuvwxyz0123456789"[at..at + 1]}"
    keys = if number < 5 { "escape" } else if number < 55 { "ctrl+k {stroke}" } else { stroke }
    (a, b) = ("t{team}.f{rng.below(10)}", "t{team}.f{rng.below(10)}")
    condition = match rng.below(10) {
      0 => "{a} and not dialog"
      1 => "({a} or {b}) and dialog == d{rng.below(30)}"
      else => "panel == p{team} and ({a} or not {b})"
    }

    text.add("{keys} -> team{team}.command{number} when {condition}\n")
  }

  text
}

// Ctrl-K starts 2,000 of its shortcuts, and Esc has 200.
fn large_application() -> List<File> {
  var rng = random.new(1)
  List.filled_by(40, team => File { name: "team{team}.keys", text: team_file(team, edit rng) })
}

const all_loaded: Step = ("", "10000 of 10000")

fn browse_a_large_application() {
  slip = File { name: "slip.keys", text: "context Slip: panel == p40" }
  _ = play(large_application() + [slip], [
    all_loaded,
    ("/team0.command0\r", "Where it wins"),
    ("2", "What wins"),
    (right, "ctrl+s "),
    (ctrl_k, "longer shortcuts."),
    ("\r", "ctrl+k alt+0"),
    ("/escape\r", "escape          "),
    ("3", "for example"),
    ("4 2", "Selected contexts: Panel 0"),
    ("4{end}", "Unmatched at slip.keys:1. No binding or rule has: panel == p40"),
    (" 2", "A ticked context is unmatched"),
  ])
}

fn change_a_large_application() {
  _ = play(large_application(), [all_loaded], quick: [
    ("d", "Changes (1)"),
    ("1bescape -> a\r", "New rows: 199 "),
    ("1bctrl+k -> b\r", "Changes (3)"),
    ("1e{clear_line}ctrl+a -> c\r", "+ ctrl+a -> c"),
    ("u", "Changes (2)"),
    ("u", "Changes (1)"),
    ("u", "Changes (0)"),
  ])
}

// Opens the Clashes tab for one panel, for a context that the rules tie to many modes, and for all
// the panels.
fn narrow_a_large_application() {
  _ = play(large_application(), [all_loaded], quick: [
    ("4 3", "84363 of 138273 rows"),
    (end, "escape "),
    ("4xndialog\r", "Selected contexts: dialog"),
    ("3", " of 138273 rows"),
    ("4x{home}{" {down}".repeat(40)}", "[x] Panel 39"),
    ("3", " of 138273 rows"),
    ("4x3", "138273 rows, for every situation."),
  ])
}

// The start has a second too, since it's the first step.
fn play_quickly(lines: [Text], steps: [Step]) { _ = play(one_file(lines), quick: steps) }

fn browse_a_wide_binding() {
  for condition in [
    List.filled_by(40, t => "(e{t}.focus and e{t}.dirty and not e{t}.read_only)").join(" or "),
    List.filled_by(40, t => "not (e{t}.focus and e{t}.dirty)").join(" and "),
  ] {
    play_quickly(
      ["ctrl+s -> file.save when {condition}"],
      [("", "always"), ("{down}\r", "file.save on ctrl+s")],
    )
  }
}

fn browse_a_wide_context_or_rule() {
  unsaved = List.filled_by(40, t => "(e{t}.focus and e{t}.dirty)").join(" or ")
  saves = List.filled_by(40, t => "ctrl+s -> e{t}.save when e{t}.focus and e{t}.dirty")
  bindings = "ctrl+s -> file.save\n{saves.join("\n")}"
  play_quickly(
    ["context Unsaved: {unsaved}", bindings],
    [
      ("", "Clashes (820)"),
      ("2{ctrl_s}", "or else e38.save"),
      ("1/file\r", "wins sometimes"),
      ("4 1", "never"),
    ],
  )
  play_quickly(
    ["always {unsaved}", bindings],
    [
      ("", "Clashes (820)"),
      ("2{ctrl_s}", "or else e38.save"),
      ("1/file", "never"),
      ("\r", "never wins"),
    ],
  )
}

// These are far larger than anyone writes, but none of them is a puzzle.
fn browse_very_long_conditions() {
  steps: List<Step> = [("", "never"), ("2{ctrl_s}", "What wins")]
  nested = List.filled_by(990, n => "(a{n} {if n % 2 == 0 { "and" } else { "or" }} ").join("")
  for condition in [
    List.filled_by(3000, n => "a{n}").join(" or "),
    List.filled_by(500, n => "(mode == m{n} and a{n})").join(" or "),
    "{nested}z{")".repeat(990)}",
  ] {
    play_quickly(List.filled(2, Text("ctrl+s -> save when {condition}")), steps)
  }

  chain = List.filled_by(2000, n => "always not a{n} or a{n + 1}")
  play_quickly(chain + ["ctrl+s -> first when a0\nctrl+s -> last when a2000"], steps)
}

// Returns 10,000 bindings, with 25 on each sequence of keys. They have 120,000 clashes.
fn crowded_bindings(when: fn(Int) -> Text) -> List<Text> {
  List.filled_by(10_000, i => "f{i % 20 + 1} f{i / 20 % 20 + 1} -> cmd{i} when {when(i)}")
}

fn panel_contexts() -> List<Text> {
  List.filled_by(40, t => "context Panel {t}: panel == p{t} and not dialog")
}

// Each team's facts can be on only in its own panel or in a dialog.
fn panel_rules() -> List<Text> {
  List.filled_by(400, n => "always not t{n / 10}.f{n % 10} or panel == p{n / 10} or dialog")
}

fn only_open(panels: [Int]) -> Text {
  List.filled_by(40, t => if panels.has(t) { "p{t}" } else { "not p{t}" }).join(" and ")
}

fn only_contexts() -> List<Text> {
  List.filled_by(40, t => "context Only {t}: {only_open([t])}")
}

// Two teams' modes are on together only in a dialog.
fn mode_pair_rules() -> List<Text> {
  List.filled_by(40, t => List.filled_by(t, u => "never t{t} and t{u} and not dialog")).flatten()
}

// Opens the Clashes tab with the first 40 contexts ticked, and then takes the further steps.
fn narrow_quickly(lines: [Text], shown: Int, further: [Step] = []) {
  ticking: Step = ("4{" {down}".repeat(40)}5", "There are no changes")
  opening: Step = ("3", "\n{shown} of 120000 rows")
  _ = play(one_file(lines), [all_loaded, ticking], quick: [opening] + further)
}

// Two teams' bindings are kept apart by the contexts alone, by a rule about each, by a rule about
// both or by their own values, or else they aren't. Each may also have a fact of its own.
fn narrow_crowded_applications() {
  for has_own_facts in [false, true] {
    own = List.filled_by(10_000, i => if has_own_facts { "can{i} and " } else { "" })
    narrow_quickly(
      only_contexts()
        + ["context Both: {only_open([0, 1])}"]
        + crowded_bindings(i => "{own[i]}p{i / 250}"),
      0,
      [("4 3", "\n100 of 120000 rows")],
    )
    narrow_quickly(
      panel_contexts() + panel_rules() + crowded_bindings(i => "{own[i]}t{i / 250}.f{i % 10}"),
      0,
    )
    narrow_quickly(
      panel_contexts() + mode_pair_rules() + crowded_bindings(i => "{own[i]}t{i / 250}"),
      0,
    )
    narrow_quickly(
      panel_contexts() + crowded_bindings(i => "{own[i]}(mode == m{i / 250} or dialog)"),
      0,
    )
    narrow_quickly(panel_contexts() + crowded_bindings(i => "{own[i]}not dialog"), 120_000)
  }
}

// To show that 13 guests can't sit in 12 seats takes far longer than a test can wait.
fn puzzle() -> List<File> {
  choices = List.filled_by(13, g => List.filled_by(12, s => "g{g} == s{s}").join(" or "))
  var text = "context Seated: late or (({choices.join(") and (")}))\nf1 -> start when not late\n"
  for s in 0..12 {
    for b in 0..13 {
      for a in 0..b { text.add("never g{a} == s{s} and g{b} == s{s}\n") }
    }
  }

  one_file([text])
}

// Adds the line and ticks the puzzle's context. The keys then begin a long wait.
fn signal_while_busy(line: Str, keys: Str, signal: SignalKind) {
  steps: List<Step> = [("", "start"), ("b{line}\r", "Changes (1)"), ("4 ", "[x] Seated")]
  left = play(puzzle(), steps, ending: :signaled(signal, keys: keys))
  if left.trim() != "new:1\n+ {line}" { panic("after {keys}, it printed {left.trim()}") }
}

fn end_long_waits() {
  for signal in [SignalKind.term, :hup] { signal_while_busy("ctrl+e -> mine", "1", signal) }

  // Whichever tab it's working on, the keys that were typed during the wait change nothing.
  for tab in ["1", "2", "3", "5"] { signal_while_busy("f1 -> mine", "{tab}bf2 -> b\r5uu", :term) }

  // An edit isn't in force until its effect has been worked out. The search hides the slow row.
  signal_while_busy("ctrl+e -> mine", "4 1/mine\r4 1e{clear_line}f1 -> mine\r", :int)
}

fn main() {
  browse_the_demo()
  browse_a_large_application()
  change_a_large_application()
  narrow_a_large_application()
  browse_a_wide_binding()
  browse_a_wide_context_or_rule()
  browse_very_long_conditions()
  narrow_crowded_applications()
  end_long_waits()
}
