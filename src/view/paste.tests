const commented_line = "ctrl+e -> edit.comment when selection // for review"
const second_line = "ctrl+g -> table.group_rows when selection == table and not read_only"
const paste_reason = "the paste has text on more than one line"

test "two pasted bindings are refused with a reason, and the prompt's text is as it was" {
  var she = with_demo()
  _ = she.press(each("b", "e"))
  before = she.state.app.prompt?.text
  screen = she.press(pasting("{commented_line}{each("\n", "\r")}{second_line}"))
  expect she.state.app.prompt?.text == before
  expect screen.contains(paste_reason) and screen.contains("Changes (0)")
}

test "one pasted binding is accepted with its line ending" {
  var she = with_demo()
  expect she.press("b{pasting("{commented_line}\n")}\r").contains("new:1\n+ {commented_line}\n")
}

test "a paste with a line ending sends the cursor to the end, and one without doesn't" {
  (keys, line) = each(
    ("{pasting("ctrl+k \n")}b", "ctrl+k f1 -> ab"),
    ("{pasting("ctrl+k ")}b ", "ctrl+k b f1 -> a"),
  )
  expect with_file("f1 -> a").press("e{home}{keys}\r").contains("\n+ {line}\n")
}

test "a second paste of one line is accepted, even inside a comment" {
  expect with_file("")
    .press("b{pasting("f1 -> a // why ")}{pasting("f2 -> b")}\r")
    .contains("\n+ f1 -> a // why f2 -> b\n")
}

test "a prompt that's opened again has forgotten where its cursor was" {
  var she = with_file("f1 -> a")
  _ = she.press("e{home}{each(escape, "\r1")}e{pasting("b\n")}")
  expect she.state.app.prompt?.text == "f1 -> ab"
}

table Pasted | text: Str {
  binding    | "f2 -> b"
  commented  | " f3 -> c // why "
  comment    | "// a note"
  word       | "x"
  empty      | ""
  spaces     | " \t"
}

table Break           | text: Str {
  lf                  | "\n"
  cr                  | "\r"
  cr_lf               | "\r\n"
  next_line           | "\u{85}"
  line_separator      | "\u{2028}"
  paragraph_separator | "\u{2029}"
}

type LaterLines = List<(Break, Pasted)> where 1 <= it.size <= 4

test "a paste puts just its one line of text at the cursor, or else is refused" (
  first: Pasted,
  later: LaterLines,
  is_edit: Bool,
  steps_left: u8,
) {
  (line, text) = ("f1  -> x  // x", first.text + later.map(it => it.0.text + it.1.text).join(""))
  cursor = line.size - steps_left % (line.size + 1)
  var she = with_file(line)
  _ = she.press("{if is_edit { "e" } else { "b{line}" }}{left.repeat(line.size - cursor)}")

  with_text = ([first] + later.map(it => it.1)).filter(it => it is not :empty | :spaces)
  inserted = if with_text is [only] { only.text } else { "" }
  expect she.press(pasting(text)).contains(paste_reason) == (with_text.size > 1)
  expect she.state.app.prompt?.text == "{line[..cursor]}{inserted}{line[cursor..]}"
}

test "the other prompts take a paste's lines as one" {
  paste = pasting("dialog and\nselection")
  expect with_small_app().press("4n{paste}\r").contains("Selected contexts: dialog and selection\n")
  expect with_small_app().press("2/{pasting("ctrl+t\nd")}\r").contains("ctrl+t d c ctrl")
  expect with_small_app().press("/{pasting("table\nrow")}").contains("1 of 5")
}

table EditingKey | text: Text {
  letter         | "x"
  left           | left
  right          | right
  home           | home
  down           | down
  previous       | ctrl('p')
  next           | ctrl('n')
  swap           | ctrl('t')
  ctrl_left      | ctrl_left
  blank_paste    | pasting("\nw\n")
  up             | up
  word_left      | alt("b")
  backspace      | backspace
  delete         | delete
  cut_to_end     | ctrl('k')
  cut_word       | ctrl('w')
  put_back       | ctrl('y')
  undo           | ctrl('_')
  line_feed      | "\n"
  alt_enter      | alt("\r")
  tab            | "\t"
  search         | ctrl('r')
  paste          | pasting("y z")
}

type EditingKeys = List<EditingKey> where it.size <= 12

fn prompt_after(keys: Str) -> Text? {
  var she = with_file("f1 -> x // x x")
  _ = she.press("e{keys}", uses_alt: true)
  she.state.app.prompt?.text
}

test "after any editing, a line with blank ones around it goes where it would by itself" (
  keys: EditingKeys,
) {
  typed = keys.map(key => key.text).join("")
  expect prompt_after("{typed}{pasting("\nx\n \n")}") == prompt_after("{typed}{pasting("x")}")
}

test "a key that the input ignores doesn't change what's undone before a paste" {
  typed = each(
    "{pasting("y")}{up}{pasting("z")}{ctrl('_')}",
    "{home}x{ctrl('r')}x{ctrl('_')}",
    "{home}x{ctrl('p')}x{ctrl('_')}",
  )
  expect prompt_after("{typed}{pasting("\nx")}") == prompt_after("{typed}{pasting("x")}")
}
