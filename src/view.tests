// Each test of the screen starts a Sitting, presses keys in it and reads what it shows. The tests
// of one tab are beside its code, in view/. This file has what they share, and then the tests that
// span several tabs.
import random
import ./binding_files
import ./edited_files { EditedFiles, Step }
import ./file_lines
import ./model { Fact, Sequence, Value, When, keymap_of }
import ./samples { Sample }

// What a terminal sends for each key. Enter is "\r".
const up = "\x1b[A"
const down = "\x1b[B"
const right = "\x1b[C"
const left = "\x1b[D"
const home = "\x1b[H"
const end = "\x1b[F"
const page_down = "\x1b[6~"
const escape = "\x1b"
const backspace = "\x7f"
const delete = "\x1b[3~"
const f5 = "\x1b[15~"
const ctrl_left = "\x1b[1;5D"
const clear_line = ctrl('u')
const ctrl_pad_0 = kitty(57399, held: 133)
const ctrl_pad_add = kitty(57413, held: 133)

fn ctrl(key: u8) -> Text { "{Char(key & 0x1f)}" }

fn alt(key: Str) -> Text { "{escape}{key}" }

// In kitty's protocol, `held` is 1, plus 1 for Shift, 2 for Alt, 4 for Ctrl, 8 for Cmd and 128 for
// Num Lock.
fn kitty(code: Int, held: Int) -> Text { "\x1b[{code};{held}u" }

fn pasting(text: Str) -> Text { "\x1b[200~{text}\x1b[201~" }

// Returns the keys that tick or untick the context at this position.
fn ticking(at: Size) -> Text { "4{home}{down.repeat(at)} " }

// Returns the keys that open a command's page.
fn page_of(command: Str) -> Text { "1{escape}/{command}\r" }

// The program as she works with it. The session stands in for the terminal.
data Sitting { state: State, session: ui.Session }

const smallest: (Int, Int) = (80, 24)

fn with_keymap(keymap: Keymap, size: (Int, Int) = smallest) -> Sitting {
  Sitting { state: State { app: App.new(keymap) }, session: ui.Session.new(size) }
}

fn with_file(text: Str, size: (Int, Int) = smallest) -> Sitting {
  with_keymap(keymap_of(text), size)
}

const demo_files = embed "../demo/"

fn demo_keymap(is_wanted: fn(Str) -> Bool) -> Keymap {
  files = demo_files
    .filter(file => is_wanted(file.0))
    .map(file => file_lines.BindingFile { name: "demo/{file.0}", text: file.1.utf8_lossy() })
  binding_files.parse(files) catch e { panic("{e.problems}") }
}

fn with_demo(size: (Int, Int) = smallest) -> Sitting { with_keymap(demo_keymap(_ => true), size) }

const small_app = """
  context Table: selection == table and not dialog
  context Dialog: dialog
  ctrl+d -> edit.duplicate when selection
  ctrl+d -> table.fill_down when selection == table
  ctrl+t d r -> table.delete_row when selection == table
  ctrl+t -> image.transform when selection == image
  escape -> dialog.cancel when dialog
  """

// Its screen is tall enough to show a whole page.
fn with_small_app() -> Sitting { with_file(small_app, (80, 40)) }

// Returns the screen after these keys, with one space between a row's words and no scroll bars.
// With `uses_alt`, Esc and the key after it are read as Alt with that key.
fn Sitting.press(edit self, keys: Str, uses_alt: Bool = false) -> Text {
  @session.send_keys(keys, uses_alt)
  rows = @frame().text().lines().map(row => row.words().filter(word => word is not "┃" | "│"))
  rows.map(words => words.join(" ")).join("\n")
}

// Returns the screen as it's drawn, for a test of columns or styles.
fn Sitting.frame(edit self) -> tui.Frame {
  @session.render((edit provider) => with ui.View = edit provider { show(edit @state) })
}

const warning_words = "is unmatched: taken keys may look free. See the Contexts tab."

const misspelled = """
  context Table: selection == tabel
  ctrl+d -> table.fill_down when selection == table
  """

// A typed context may use only what the files name, so this one names everything.
fn every_value() -> When {
  var when = When.on(:dialog)
  for fact in Fact.all {
    for value in Value.all { when = :either(when, :equals(fact, value)) }
  }

  when
}

// Some contexts, and whether each is to be ticked.
type Choices = List<(When, Bool)> where 1 <= it.size <= 4

table expected_mark(usage: Usage) -> Char {
  :free      => ' '
  :bound     => '•'
  :conflict  => '!'
  :leads_on  => '›'
  :cut_short => '×'
}

const rows_above_keyboard = 4

fn mark_on(keycap: keyboard.Keycap, frame: tui.Frame, has_warning: Bool = false) -> Char {
  top = rows_above_keyboard + if has_warning { 1 } else { 0 }
  row = frame.text().lines()[top + keycap.row].char_list()
  row.get(keycap.column + 1 + keycap.label.size) else ' '
}

// Returns the Changes tab's line of counts.
fn counts(new: Int, gone: Int, slips: Int = 0) -> Text {
  "\nNew rows: {new} Gone rows: {gone} Possible slips: {slips}\n"
}

test "README.md's example goes as it says" {
  var she = with_demo()
  clashes = she.press("3")
  expect clashes.contains("\n13 rows, for every situation.\n")
  expect clashes.contains(" Longer keys\nctrl+d table.fill_down hides edit.duplicate\n")
  expect clashes.contains("for example selection is table, and all else is off")

  expect she.press("\r").contains("\nTable selected never wins\n› hidden by table.fill_down")
  offers = she.press(end).cut_text("\nNearby, and free in every selected context\n").1
  expect offers?.starts_with("ctrl+e · ctrl+shift+d · ") == true

  line = "ctrl+shift+d -> edit.duplicate when selection and not read_only"
  effect = she.press("e{clear_line}{line}\r")
  expect effect.contains("Clashes (12)") and effect.contains(counts(0, 1))
  expect effect.contains("edit.duplicate goes from sometimes to always")
  expect she.state.app.changes.list().flat_map(change => change.lines()).map(it => it.1) == [
    "demo/app.keys:25",
    "- ctrl+d        -> edit.duplicate when selection and not read_only",
    "+ {line}",
  ]
}

test "no keys make it panic, at any size" (
  choices: List<u8>,
  columns: u8,
  rows: u8,
  is_empty: Bool,
) {
  var she = with_file(if is_empty { "" } else { small_app }, (Int(columns / 2), Int(rows / 8)))
  _ = she.frame()
  for choice in choices.first_items(40) {
    events = she.session.active_events()
    she.session.send_event(events[choice % events.size])
    _ = she.frame()
  }
}

test "the program's name is in the first row only if there's room" {
  expect with_demo().press("").lines()[0].ends_with("5 Changes (0)")
  expect with_demo((100, 24)).press("").lines()[0].ends_with("What This Key Does")
}

test "q and Ctrl-C quit from every tab" {
  var she = with_file(small_app)
  _ = she.press("{each(1..=5)}{each("q", ctrl('c'))}")
  expect she.session.has_quit()
}

type Action =
  | tick(row: u8)
  | untick_all
  | type_context(When)
  | go_to(Sequence, style: u8)
  | open_page

type Actions = List<Action> where it.size <= 6

test "whatever she does, the screen answers for the contexts that are ticked" (
  sample: Sample,
  first: When,
  start: Sequence,
  actions: Actions,
) {
  application = sample.application()
  lines = application.bindings()
  var contexts = application.possible([first, every_value()]), ticked = Set<Size>()
  if not contexts.has(every_value()) { return }
  var she = with_keymap(application.load(contexts), (160, 48))
  var keys = start, typed = List<Text>()
  _ = she.press("2/{keys.text()}\r")

  for action in actions {
    _ = she.press(match action {
      :tick(row) => {
        at = row % contexts.size
        if ticked.has(at) { _ = ticked.swap_remove(at) } else { ticked.add(at) }
        "4{up.repeat(contexts.size)}{down.repeat(at)} "
      }
      :untick_all => {
        ticked.clear()
        "4x"
      }
      :type_context(when) if typed.has(when.text()) or application.possible([when]).is_empty() =>
        "4n{when.text()}\r{escape}"
      :type_context(when) => {
        ticked.add(contexts.size)
        contexts.push(when)
        typed.push(when.text())
        "4n{when.text()}\r"
      }
      :go_to(sequence, style) => {
        keys = sequence
        "2/{keys.text(style)}\r"
      }
      :open_page => "2 "
    })

    worlds = if ticked.is_empty() {
      application.worlds()
    } else {
      application.worlds_in(ticked.map(at => contexts[at]))
    }

    mark = model.mark(lines, keys, worlds)
    board = she.press("2")
    keycap = keyboard.keycaps.first_where(
      it => keys.text().ends_with(it.key) and it.key is "j" | "/" | "escape"
    ) else panic("it isn't drawn")
    has_warning = ticked.any(at => not application.unmatched_in(contexts[at]).is_empty())
    expect board.contains(warning_words) == has_warning
    expect mark_on(keycap, she.frame(), has_warning) == expected_mark(mark)
    expect board.contains("Free in every selected context.") == (mark == :free)

    rows = she.press("1").lines().map(row => row.words().map(word => "{word}"))
    for id in 0..lines.size {
      expect rows.first_where(row => row.has("command{id}"))?.last()
        == model.standing(lines, id, worlds)
    }
  }
}

// Returns the keys that take the step, if these are the files before it.
fn keys_for(step: Step, files: EditedFiles, app: App) -> Text {
  match step {
    :add(text) => "1b{pasting(text)}\r"
    :rewrite(at, text) => "{to_binding(at, files, app)}e{clear_line}{pasting(text)}\r"
    :remove(at) => "{to_binding(at, files, app)}d"
    :undo(at) => "5{home}{down.repeat(files.places[..at].count(place => place.is_changed()))}u"
  }
}

fn to_binding(at: Size, files: EditedFiles, app: App) -> Text {
  row = app.matches.find_where(id => app.keymap.bindings[id].source == files.places[at].source)
  "1{home}{down.repeat(row else panic("it isn't listed"))}"
}

// Returns what the first four tabs and a binding's page show, apart from the marks of changes.
fn Sitting.answers(edit self) -> List<Text> {
  ["1{home}", "\r", "2", "3{home}", "4{home}"].flat_map(keys => {
    @press(keys)
      .lines()[1..]
      .filter(row => not row.starts_with("* It's") and not row.is_empty())
      .map(row => "{row.trim_prefix("* ")}")
  })
}

// This is tall enough for the marks of changes to push nothing off it.
const roomy: (Int, Int) = (160, 120)

test "every tab answers as the edited files would, and undoing it all brings back every answer" (
  sample: Sample,
  context: When,
  start: Sequence,
  seed: u64,
) {
  set_time_limit(120s)
  var files = EditedFiles.new(sample.application(), [context]), rng = random.new(seed)
  opening = "{if seed % 2 == 0 { "4 " } else { "" }}2/{start.text()}\r"
  var she = with_keymap(files.load(), roomy)
  _ = she.press(opening)
  at_first = she.answers()

  for _ in 0..5 {
    before = copy files
    screen = she.press(keys_for(files.take_step(edit rng), before, she.state.app))
    changed = files.places.filter(place => place.is_changed())
    expect screen.contains("Changes ({changed.size})")
    expect she.state.app.changes.list().map(it => (it.source, it.before, it.after))
      == changed.map(it => (it.source, it.before?.text, it.after?.text))
  }

  var restarted = with_keymap(files.load(), roomy)
  _ = restarted.press(opening)
  expect she.answers() == restarted.answers()

  while rng.choice(files.positions_where(place => place.is_changed())) is some(at) {
    before = copy files
    _ = she.press(keys_for(files.undo(at), before, she.state.app))
  }

  expect she.answers() == at_first and she.state.app.changes.count() == 0
}

test "where one of forty editors is always unsaved, the binding behind them all never wins" {
  unsaved = List.filled_by(40, t => "(e{t}.focus and e{t}.dirty)").join(" or ")
  saves = List.filled_by(40, t => "e{t}.save when e{t}.focus and e{t}.dirty")
  lines = "ctrl+s -> file.save\nctrl+s -> {saves.join("\nctrl+s -> ")}"
  var she = with_file("context Unsaved: {unsaved}\n{lines}", (80, 120))
  winners = saves.reversed().join("\nor else ")
  expect she.press("2{ctrl('s')}")
    .contains("Anywhere {winners}\nor else file.save\nUnsaved {winners}\nOn these keys")
  expect she.press("1/file").contains("file.save ctrl+s sometimes")
  expect she.press("\r4 1").contains("file.save ctrl+s never")
  expect with_file("always {unsaved}\n{lines}").press("/file").contains("file.save ctrl+s never")
}
