// Each test of the screen starts a Sitting, presses keys in it and reads what it shows.
import random
import ./binding_files
import ./edited_files { EditedFiles, Step }
import ./file_lines
import ./model { Fact, Sequence, Value, When, keymap_of }
import ./samples { Sample }

// What a terminal sends for each key. Enter is "\r".
const up = "\x1b[A"
const down = "\x1b[B"
const right = "\x1b[C"
const left = "\x1b[D"
const home = "\x1b[H"
const end = "\x1b[F"
const page_down = "\x1b[6~"
const escape = "\x1b"
const backspace = "\x7f"
const delete = "\x1b[3~"
const f5 = "\x1b[15~"
const ctrl_left = "\x1b[1;5D"
const clear_line = ctrl('u')
const ctrl_pad_0 = kitty(57399, held: 133)
const ctrl_pad_add = kitty(57413, held: 133)

fn ctrl(key: u8) -> Text { "{Char(key & 0x1f)}" }

fn alt(key: Str) -> Text { "{escape}{key}" }

// In kitty's protocol, `held` is 1, plus 1 for Shift, 2 for Alt, 4 for Ctrl, 8 for Cmd and 128 for
// Num Lock.
fn kitty(code: Int, held: Int) -> Text { "\x1b[{code};{held}u" }

fn pasting(text: Str) -> Text { "\x1b[200~{text}\x1b[201~" }

// Returns the keys that tick or untick the context at this position.
fn ticking(at: Size) -> Text { "4{home}{down.repeat(at)} " }

// Returns the keys that open a command's page.
fn page_of(command: Str) -> Text { "1{escape}/{command}\r" }

// The program as she works with it. The session stands in for the terminal.
data Sitting { app: App, session: ui.Session }

const smallest: (Int, Int) = (80, 24)

fn with_keymap(keymap: Keymap, size: (Int, Int) = smallest) -> Sitting {
  Sitting { app: App.new(keymap), session: ui.Session.new(size) }
}

fn with_file(text: Str, size: (Int, Int) = smallest) -> Sitting {
  with_keymap(keymap_of(text), size)
}

const demo_files = embed "../demo/"

fn demo_keymap(is_wanted: fn(Str) -> Bool) -> Keymap {
  files = demo_files
    .filter(file => is_wanted(file.0))
    .map(file => file_lines.BindingFile { name: "demo/{file.0}", text: file.1.utf8_lossy() })
  binding_files.parse(files) catch e { panic("{e.problems}") }
}

fn with_demo(size: (Int, Int) = smallest) -> Sitting { with_keymap(demo_keymap(_ => true), size) }

const small_app = """
  context Table: selection == table and not dialog
  context Dialog: dialog
  ctrl+d -> edit.duplicate when selection
  ctrl+d -> table.fill_down when selection == table
  ctrl+t d r -> table.delete_row when selection == table
  ctrl+t -> image.transform when selection == image
  escape -> dialog.cancel when dialog
  """

// Its screen is tall enough to show a whole page.
fn with_small_app() -> Sitting { with_file(small_app, (80, 40)) }

// Returns the screen after these keys, with one space between a row's words and no scroll bars.
// With `uses_alt`, Esc and the key after it are read as Alt with that key.
fn Sitting.press(edit self, keys: Str, uses_alt: Bool = false) -> Text {
  @session.send_keys(keys, uses_alt)
  rows = @frame().text().lines().map(row => row.words().filter(word => word is not "┃" | "│"))
  rows.map(words => words.join(" ")).join("\n")
}

// Returns the screen as it's drawn, for a test of columns or styles.
fn Sitting.frame(edit self) -> tui.Frame {
  @session.render((edit provider) => with ui.View = edit provider { show(edit @app) })
}

test "no keys make it panic, at any size" (
  choices: List<u8>,
  columns: u8,
  rows: u8,
  is_empty: Bool,
) {
  var she = with_file(if is_empty { "" } else { small_app }, (Int(columns / 2), Int(rows / 8)))
  _ = she.frame()
  for choice in choices.first_items(40) {
    events = she.session.active_events()
    she.session.send_event(events[choice % events.size])
    _ = she.frame()
  }
}

test "q and Ctrl-C quit from every tab" {
  var she = with_file(small_app)
  _ = she.press("{each(1..=5)}{each("q", ctrl('c'))}")
  expect she.session.has_quit()
}

table expected_mark(usage: Usage) -> Char {
  :free      => ' '
  :bound     => '•'
  :conflict  => '!'
  :leads_on  => '›'
  :cut_short => '×'
}

const rows_above_keyboard = 4

fn mark_on(keycap: keyboard.Keycap, frame: tui.Frame, has_warning: Bool = false) -> Char {
  top = rows_above_keyboard + if has_warning { 1 } else { 0 }
  row = frame.text().lines()[top + keycap.row].char_list()
  row.get(keycap.column + 1 + keycap.label.size) else ' '
}

type Action =
  | tick(row: u8)
  | untick_all
  | type_context(When)
  | go_to(Sequence, style: u8)
  | open_page

type Actions = List<Action> where it.size <= 6

// A typed context may use only what the files name, so this one names everything.
fn every_value() -> When {
  var when = When.on(:dialog)
  for fact in Fact.all {
    for value in Value.all { when = :either(when, :equals(fact, value)) }
  }

  when
}

test "whatever she does, the screen answers for the contexts that are ticked" (
  sample: Sample,
  first: When,
  start: Sequence,
  actions: Actions,
) {
  application = sample.application()
  lines = application.bindings()
  var contexts = application.possible([first, every_value()]), ticked = Set<Size>()
  if not contexts.has(every_value()) { return }
  var she = with_keymap(application.load(contexts), (160, 48))
  var keys = start, typed = List<Text>()
  _ = she.press("2/{keys.text()}\r")

  for action in actions {
    _ = she.press(match action {
      :tick(row) => {
        at = row % contexts.size
        if ticked.has(at) { _ = ticked.swap_remove(at) } else { ticked.add(at) }
        "4{up.repeat(contexts.size)}{down.repeat(at)} "
      }
      :untick_all => {
        ticked.clear()
        "4x"
      }
      :type_context(when) if typed.has(when.text()) or application.possible([when]).is_empty() =>
        "4n{when.text()}\r{escape}"
      :type_context(when) => {
        ticked.add(contexts.size)
        contexts.push(when)
        typed.push(when.text())
        "4n{when.text()}\r"
      }
      :go_to(sequence, style) => {
        keys = sequence
        "2/{keys.text(style)}\r"
      }
      :open_page => "2 "
    })

    worlds = if ticked.is_empty() {
      application.worlds()
    } else {
      application.worlds_in(ticked.map(at => contexts[at]))
    }

    mark = model.mark(lines, keys, worlds)
    board = she.press("2")
    keycap = keyboard.keycaps.first_where(
      it => keys.text().ends_with(it.key) and it.key is "j" | "/" | "escape"
    ) else panic("it isn't drawn")
    has_warning = ticked.any(at => not application.unmatched_in(contexts[at]).is_empty())
    expect board.contains(warning_words) == has_warning
    expect mark_on(keycap, she.frame(), has_warning) == expected_mark(mark)
    expect board.contains("Free in every selected context.") == (mark == :free)

    rows = she.press("1").lines().map(row => row.words().map(word => "{word}"))
    for id in 0..lines.size {
      expect rows.first_where(row => row.has("command{id}"))?.last()
        == model.standing(lines, id, worlds)
    }
  }
}

const warning_words = "is unmatched: taken keys may look free. See the Contexts tab."

const misspelled = """
  context Table: selection == tabel
  ctrl+d -> table.fill_down when selection == table
  """

type Choices = List<(When, Bool)> where 1 <= it.size <= 4

fn rewriting(command: Str, line: Str) -> Text { "{page_of(command)}e{clear_line}{line}\r" }

test "with no changes, the Changes tab says how to make one" {
  screen = with_file(small_app).press("5u\r")
  expect screen.starts_with("1 Commands 2 Keys 3 Clashes (2) 4 Contexts 5 Changes (0)\n")
  expect screen.contains("e edits it and d removes it") and screen.contains("b adds one")
}

test "editing starts from the whole line, as it's written or as she last left it" {
  var she = with_file("  F1\t->  help   // why ")
  _ = she.press(each("e", "\re"))
  expect she.app.prompt?.text == "F1\t->  help   // why"
  expect she.press("\r").contains("Changes (0)")
  expect she.press("1e not \r").contains("a.keys:1\n- F1 -> help // why\n+ F1 -> help // why not\n")
  _ = she.press("1e")
  expect she.app.prompt?.text == "F1\t->  help   // why not"
}

test "a new line starts with the current keys, except on the Commands tab" {
  (keys, start) = each(
    ("b", ""),
    ("/none\rb", ""),
    ("2/ctrl+t #\rb", "ctrl+t shift+3 -> "),
    ("2{ctrl('d')} b", "ctrl+d -> "),
    ("\r{down}\rb", "escape -> "),
  )
  var she = with_file(small_app)
  expect she.press(keys).contains("New binding") and she.app.prompt?.text == start
}

test "the keys that make a change are listed where they work, and are letters in a search" {
  expect with_file(small_app).press("").ends_with("e edit d remove b add q quit")
  expect with_file(small_app).press("\r").ends_with("e edit d remove q quit")
  expect with_file(small_app).press("2").contains("m cmd b add\n")
  expect with_file(small_app).press("2 ").ends_with("b add q quit")
  expect with_file(small_app).press("/edb").contains("Search: edb")
  expect with_file("").press("ed") == with_file("").press("")
}

test "a line that isn't one binding is refused with a reason, and stays to be corrected" {
  (line, reason) = each(
    ("ctrl+d ->", "expected a command after the ->"),
    ("ctlr+d -> x", "in 'ctlr+d', expected ctrl, alt, shift or cmd before a +"),
    ("# -> x", "a line can't begin with #"),
    ("never dialog", "expected a binding, and not a rule"),
    ("priority 5", "expected a binding, and not a priority"),
    ("// a note", "expected KEYS -> COMMAND"),
    ("", "expected KEYS -> COMMAND"),
  )
  var she = with_demo()
  before = she.press("")
  expect she.press("{each("e", "b")}{clear_line}{line}\r").contains(reason)
  expect she.app.prompt?.text == line
  expect she.press(escape) == before and before.contains("Changes (0)")
}

test "u undoes the change under the cursor, which starts on the one just made" {
  var she = with_file("f1 -> a\nf2 -> b\nf3 -> c")
  _ = she.press("bf4 -> d\r{rewriting("c", "f5 -> c")}{page_of("c")}d{page_of("a")}d")
  expect she.press(down).contains("a.keys:1\n- f1 -> a\na.keys:3\n- f3 -> c\nnew:1\n+ f4 -> d\n")
  expect she.press("u").contains("a.keys:1\n- f1 -> a\nnew:1\n+ f4 -> d\n")
  expect she.press("{page_of("b")}du").contains("a.keys:1\n- f1 -> a\nnew:1\n+ f4 -> d\n")
  expect she.press("uu1{escape}").contains("a f1 always\nb f2 always\nc f3 always\n")
}

test "a cursor on the last row of a list stays in it when that row goes" {
  var she = with_file("f1 -> a\nf1 -> b\nf1 -> c")
  expect she.press("3{down}{down}1{down}{down}d3\r").contains("a on f1")
  expect she.press("1d1d1d1").contains("Changes (3)")
}

fn counts(new: Int, gone: Int, slips: Int = 0) -> Text {
  "\nNew rows: {new} Gone rows: {gone} Possible slips: {slips}\n"
}

// Returns each screen of the Changes tab, from its top to its end.
fn Sitting.read_changes(edit self) -> Text {
  var shown = @press("5{home}")
  loop {
    row = @app.change_row
    screen = @press(down)
    if @app.change_row == row { return shown }
    shown.add("\n{screen}")
  }
}

fn moving_fill_down(keys: Str) -> Text {
  rewriting("fill_down", "{keys} -> table.fill_down when selection == table")
}

test "moving a shortcut ends its clash everywhere, and editing it back is no change" {
  var she = with_demo()
  screen = she.press("{ticking(1)}{moving_fill_down("ctrl+shift+d")}")
  expect screen.contains("Clashes (12) 4 Contexts 5 Changes (1)") and screen.contains(counts(0, 1))
  expect screen.contains("Gone from the Clashes tab\nctrl+d table.fill_down hides edit.duplicate\n")
  expect screen.contains("edit.duplicate goes from never to always") and screen.count("goes") == 1
  expect she.press("2/ctrl+shift+d\r").contains("s• d• f")
  expect she.press("1").contains("Selected contexts: Table selected\n")
  expect she.press("").contains("Search: fill_down 1 of")
  expect she.press("{moving_fill_down("ctrl+d    ")}")
    .contains("Clashes (13) 4 Contexts 5 Changes (0)")
  expect she.press("2").contains("\nctrl+shift+d c ctrl")
}

test "a second edit is the same change, and its words follow the ticks" {
  var she = with_demo()
  screen = she.press("{moving_fill_down("ctrl+shift+d")}{moving_fill_down("ctrl+b")}")
  expect screen.contains("Changes (1)") and screen.contains("""
    New rows: 1 Gone rows: 1 Possible slips: 0
    demo/tables.keys:1
    - ctrl+d -> table.fill_down when selection == table
    + ctrl+b -> table.fill_down when selection == table
    New on the Clashes tab
    ctrl+b › text.bold hides table.fill_down
    Gone from the Clashes tab
    ctrl+d table.fill_down hides edit.duplicate
    """)
  expect screen.contains("edit.duplicate goes from sometimes to always")
  expect screen.contains("table.fill_down goes from always to sometimes")

  ticked = she.press("{ticking(1)}5")
  expect ticked.contains("edit.duplicate goes from never to always")
  expect ticked.contains("table.fill_down goes from always to never")
  expect she.press("u").contains("Changes (0)")
}

test "a row with another word is another row, but one with a renamed command isn't" {
  var she = with_demo()
  screen = she.press(rewriting("transform", "ctrl+t -> image.transform when selection"))
  expect screen.contains("Clashes (13)") and screen.contains(counts(5, 5))
  shown = she.read_changes()
  for name in ["insert_row", "insert_column", "delete_row", "delete_column", "merge_cells"] {
    expect shown.contains("› image.transform hides table.{name} on ctrl+t ")
    expect shown.contains("ctrl+t image.transform starts table.{name} on ctrl+t ")
    expect shown.contains("table.{name} goes from always to never")
  }

  renamed = she.press(rewriting("transform", "ctrl+t -> image.warp when selection == image"))
  expect renamed.contains("Changes (1)") and renamed.contains(counts(0, 0))
  expect renamed.contains("No binding's word changes.")
}

test "a new binding has priority 0, and an edited one keeps its own" {
  var she = with_demo()
  added = she.press("2/escape\rbpanel.close when dialog\r")
  expect added.contains("{counts(3, 0)}new:1\n+ escape -> panel.close when dialog\n")
  for row in [
    "dialog.cancel hides panel.close",
    "close hides edit.deselect",
    "close hides slides.stop",
  ] {
    expect added.contains(row)
  }

  expect added.contains("panel.close is new: never (new:1)")

  moved = she.press("u{rewriting("dialog.cancel", "ctrl+r -> dialog.cancel when dialog")}")
  expect moved.contains("Changes (1)") and moved.contains("""
    New on the Clashes tab
    ctrl+r › dialog.cancel hides image.rotate
    ctrl+r › dialog.cancel hides table.fill_right
    Gone from the Clashes tab
    escape dialog.cancel hides edit.deselect
    escape dialog.cancel hides slides.stop
    """)
}

test "which contexts are unmatched, and which facts can be typed, follow the changes" {
  var she = with_demo()
  expect she.press("{page_of("image.")}d1d1d1d").contains("Clashes (8) 4 Contexts 5 Changes (4)")
  expect she.press("4").contains("Image selected ?")
  expect not she.press("5{home}{down}u4").contains("?")
  expect she.press("1").contains("image. 1 of") and she.press("").contains("image.crop")
  expect she.press("4nselecton\r").contains("no file has the fact 'selecton'")

  slip = she.press("{escape}1bctrl+e -> edit.comment when selecton\r")
  expect slip.contains("Possible slips: 1\n") and slip.contains("in the files has\nselecton\n")
  expect she.press("4nselecton\r").contains("[x] selecton selecton")
  expect not she.press("5").contains(warning_words)

  undone = she.press("u")
  expect undone.contains("Selected contexts: selecton ?\n") and undone.contains(warning_words)
  expect she.press("4nnot selecton\r").contains("no file has the fact 'selecton'")
}

test "three changes are left after a new binding is removed" {
  var she = with_demo()
  _ = she.press("bf2 -> a\r1bctrl+e -> edit.comment when selection // for review\r")
  _ = she.press("{page_of("insert_link")}d{moving_fill_down("ctrl+shift+d")}")
  expect she.press("1{escape}{home}d").contains("Clashes (9) 4 Contexts 5 Changes (3)")
}

test "the counts show at once and stay, and each of many rows can be reached" {
  var she = with_file(List.filled_by(100, n => "f1 -> c{n + 1}\n").join(""))
  expect she.press("{page_of("c100")}d").contains(counts(0, 99))
  shown = she.read_changes()
  for n in 1..=99 { expect shown.contains("f1 c100 hides c{n}\n") }
  expect shown.contains("c99 goes from never to always") and she.press("").contains(counts(0, 99))
}

test "Enter opens a new row as the Clashes tab does, and Esc comes back to it" {
  var she = with_file("f1 -> a\nf2 -> b\nf3 x -> c")
  listed = she.press("d1bf3 -> d\r{down}{down}")
  expect she.press("u") == listed
  opened = she.press("\r")
  expect opened.contains("c on f3 x\n") and she.press(escape) == listed
  expect she.press("3\r") == opened
}

test "all of a long line can be read, and undone from any part of it" {
  facts = List.filled_by(300, n => "panel{n}.open")
  var she = with_file("f1 -> a when {facts.join(" or ")}")
  _ = she.press("d")
  shown = she.read_changes()
  expect facts.filter(fact => not shown.contains(fact)) == []
  expect she.press("{home}{down.repeat(4)}u").contains("Changes (0)")
}

// Returns the keys that take the step, if these are the files before it.
fn keys_for(step: Step, files: EditedFiles, app: App) -> Text {
  match step {
    :add(text) => "1b{pasting(text)}\r"
    :rewrite(at, text) => "{to_binding(at, files, app)}e{clear_line}{pasting(text)}\r"
    :remove(at) => "{to_binding(at, files, app)}d"
    :undo(at) => "5{home}{down.repeat(files.places[..at].count(place => place.is_changed()))}u"
  }
}

fn to_binding(at: Size, files: EditedFiles, app: App) -> Text {
  row = app.matches.find_where(id => app.keymap.bindings[id].source == files.places[at].source)
  "1{home}{down.repeat(row else panic("it isn't listed"))}"
}

// Returns what the first four tabs and a binding's page show, apart from the marks of changes.
fn Sitting.answers(edit self) -> List<Text> {
  ["1{home}", "\r", "2", "3{home}", "4{home}"].flat_map(keys => {
    @press(keys)
      .lines()[1..]
      .filter(row => not row.starts_with("* It's") and not row.is_empty())
      .map(row => "{row.trim_prefix("* ")}")
  })
}

// This is tall enough for the marks of changes to push nothing off it.
const roomy: (Int, Int) = (160, 120)

test "every tab answers as the edited files would, and undoing it all brings back every answer" (
  sample: Sample,
  context: When,
  start: Sequence,
  seed: u64,
) {
  set_time_limit(120s)
  var files = EditedFiles.new(sample.application(), [context]), rng = random.new(seed)
  opening = "{if seed % 2 == 0 { "4 " } else { "" }}2/{start.text()}\r"
  var she = with_keymap(files.load(), roomy)
  _ = she.press(opening)
  at_first = she.answers()

  for _ in 0..5 {
    before = copy files
    screen = she.press(keys_for(files.take_step(edit rng), before, she.app))
    changed = files.places.filter(place => place.is_changed())
    expect screen.contains("Changes ({changed.size})")
    expect she.app.changes.list().map(it => (it.source, it.before, it.after))
      == changed.map(it => (it.source, it.before?.text, it.after?.text))
  }

  var restarted = with_keymap(files.load(), roomy)
  _ = restarted.press(opening)
  expect she.answers() == restarted.answers()

  while rng.choice(files.positions_where(place => place.is_changed())) is some(at) {
    before = copy files
    _ = she.press(keys_for(files.undo(at), before, she.app))
  }

  expect she.answers() == at_first and she.app.changes.count() == 0
}

test "a long reason doesn't cover the count of changes or the warning" {
  line = "f1 -> a when a b{" word".repeat(400)}"
  screen = with_file(misspelled).press("4 1b{pasting(line)}\r")
  expect screen.contains("expected 'and' or 'or' before 'b word")
  expect screen.contains("5 Changes (0)") and screen.contains(warning_words)
}

test "where one of forty editors is always unsaved, the binding behind them all never wins" {
  unsaved = List.filled_by(40, t => "(e{t}.focus and e{t}.dirty)").join(" or ")
  saves = List.filled_by(40, t => "e{t}.save when e{t}.focus and e{t}.dirty")
  lines = "ctrl+s -> file.save\nctrl+s -> {saves.join("\nctrl+s -> ")}"
  var she = with_file("context Unsaved: {unsaved}\n{lines}", (80, 120))
  winners = saves.reversed().join("\nor else ")
  expect she.press("2{ctrl('s')}")
    .contains("Anywhere {winners}\nor else file.save\nUnsaved {winners}\nOn these keys")
  expect she.press("1/file").contains("file.save ctrl+s sometimes")
  expect she.press("\r4 1").contains("file.save ctrl+s never")
  expect with_file("always {unsaved}\n{lines}").press("/file").contains("file.save ctrl+s never")
}

const commented_line = "ctrl+e -> edit.comment when selection // for review"
const second_line = "ctrl+g -> table.group_rows when selection == table and not read_only"
const paste_reason = "the paste has text on more than one line"

test "two pasted bindings are refused with a reason, and the prompt's text is as it was" {
  var she = with_demo()
  _ = she.press(each("b", "e"))
  before = she.app.prompt?.text
  screen = she.press(pasting("{commented_line}{each("\n", "\r")}{second_line}"))
  expect she.app.prompt?.text == before
  expect screen.contains(paste_reason) and screen.contains("Changes (0)")
}

test "one pasted binding is accepted with its line ending" {
  var she = with_demo()
  expect she.press("b{pasting("{commented_line}\n")}\r").contains("new:1\n+ {commented_line}\n")
}

table Pasted | text: Str {
  binding    | "f2 -> b"
  commented  | " f3 -> c // why "
  comment    | "// a note"
  word       | "x"
  empty      | ""
  spaces     | " \t"
}

table Break           | text: Str {
  lf                  | "\n"
  cr                  | "\r"
  cr_lf               | "\r\n"
  next_line           | "\u{85}"
  line_separator      | "\u{2028}"
  paragraph_separator | "\u{2029}"
}

type LaterLines = List<(Break, Pasted)> where 1 <= it.size <= 4

test "a paste puts just its one line of text at the cursor, or else is refused" (
  first: Pasted,
  later: LaterLines,
  is_edit: Bool,
  steps_left: u8,
) {
  (line, text) = ("f1  -> x  // x", first.text + later.map(it => it.0.text + it.1.text).join(""))
  cursor = line.size - steps_left % (line.size + 1)
  var she = with_file(line)
  _ = she.press("{if is_edit { "e" } else { "b{line}" }}{left.repeat(line.size - cursor)}")

  with_text = ([first] + later.map(it => it.1)).filter(it => it is not :empty | :spaces)
  inserted = if with_text is [only] { only.text } else { "" }
  expect she.press(pasting(text)).contains(paste_reason) == (with_text.size > 1)
  expect she.app.prompt?.text == "{line[..cursor]}{inserted}{line[cursor..]}"
}

test "the other prompts take a paste's lines as one" {
  paste = pasting("dialog and\nselection")
  expect with_small_app().press("4n{paste}\r").contains("Selected contexts: dialog and selection\n")
  expect with_small_app().press("2/{pasting("ctrl+t\nd")}\r").contains("ctrl+t d c ctrl")
  expect with_small_app().press("/{pasting("table\nrow")}").contains("1 of 5")
}

table EditingKey | text: Text {
  letter         | "x"
  left           | left
  right          | right
  home           | home
  down           | down
  previous       | ctrl('p')
  next           | ctrl('n')
  swap           | ctrl('t')
  ctrl_left      | ctrl_left
  blank_paste    | pasting("\nw\n")
  up             | up
  word_left      | alt("b")
  backspace      | backspace
  delete         | delete
  cut_to_end     | ctrl('k')
  cut_word       | ctrl('w')
  put_back       | ctrl('y')
  undo           | ctrl('_')
  line_feed      | "\n"
  alt_enter      | alt("\r")
  tab            | "\t"
  search         | ctrl('r')
  paste          | pasting("y z")
}

type EditingKeys = List<EditingKey> where it.size <= 12

fn prompt_after(keys: Str) -> Text? {
  var she = with_file("f1 -> x // x x")
  _ = she.press("e{keys}", uses_alt: true)
  she.app.prompt?.text
}

test "after any editing, a line with blank ones around it goes where it would by itself" (
  keys: EditingKeys,
) {
  typed = keys.map(key => key.text).join("")
  expect prompt_after("{typed}{pasting("\nx\n \n")}") == prompt_after("{typed}{pasting("x")}")
}

test "a key that the input ignores doesn't change what's undone before a paste" {
  typed = each(
    "{pasting("y")}{up}{pasting("z")}{ctrl('_')}",
    "{home}x{ctrl('r')}x{ctrl('_')}",
    "{home}x{ctrl('p')}x{ctrl('_')}",
  )
  expect prompt_after("{typed}{pasting("\nx")}") == prompt_after("{typed}{pasting("x")}")
}
