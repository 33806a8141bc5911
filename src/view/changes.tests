fn rewriting(command: Str, line: Str) -> Text { "{page_of(command)}e{clear_line}{line}\r" }

test "with no changes, the Changes tab says how to make one" {
  screen = with_file(small_app).press("5u\r")
  expect screen.starts_with("1 Commands 2 Keys 3 Clashes (2) 4 Contexts 5 Changes (0)\n")
  expect screen.contains("e edits it and d removes it") and screen.contains("b adds one")
}

test "editing starts from the whole line, as it's written or as she last left it" {
  var she = with_file("  F1\t->  help   // why ")
  _ = she.press(each("e", "\re"))
  expect she.state.app.prompt?.text == "F1\t->  help   // why"
  expect she.press("\r").contains("Changes (0)")
  expect she.press("1e not \r").contains("a.keys:1\n- F1 -> help // why\n+ F1 -> help // why not\n")
  _ = she.press("1e")
  expect she.state.app.prompt?.text == "F1\t->  help   // why not"
}

test "a new line starts with the current keys, except on the Commands tab" {
  (keys, start) = each(
    ("b", ""),
    ("/none\rb", ""),
    ("2/ctrl+t #\rb", "ctrl+t shift+3 -> "),
    ("2{ctrl('d')} b", "ctrl+d -> "),
    ("\r{down}\rb", "escape -> "),
  )
  var she = with_file(small_app)
  expect she.press(keys).contains("New binding") and she.state.app.prompt?.text == start
}

test "the keys that make a change are listed where they work, and are letters in a search" {
  expect with_file(small_app).press("").ends_with("e edit d remove b add q quit")
  expect with_file(small_app).press("\r").ends_with("e edit d remove q quit")
  expect with_file(small_app).press("2").contains("m cmd b add\n")
  expect with_file(small_app).press("2 ").ends_with("b add q quit")
  expect with_file(small_app).press("/edb").contains("Search: edb")
  expect with_file("").press("ed") == with_file("").press("")
}

test "a line that isn't one binding is refused with a reason, and stays to be corrected" {
  (line, reason) = each(
    ("ctrl+d ->", "expected a command after the ->"),
    ("ctlr+d -> x", "in 'ctlr+d', expected ctrl, alt, shift or cmd before a +"),
    ("# -> x", "a line can't begin with #"),
    ("never dialog", "expected a binding, and not a rule"),
    ("priority 5", "expected a binding, and not a priority"),
    ("// a note", "expected KEYS -> COMMAND"),
    ("", "expected KEYS -> COMMAND"),
  )
  var she = with_demo()
  before = she.press("")
  expect she.press("{each("e", "b")}{clear_line}{line}\r").contains(reason)
  expect she.state.app.prompt?.text == line
  expect she.press(escape) == before and before.contains("Changes (0)")
}

test "a long reason doesn't cover the count of changes or the warning" {
  line = "f1 -> a when a b{" word".repeat(400)}"
  screen = with_file(misspelled).press("4 1b{pasting(line)}\r")
  expect screen.contains("expected 'and' or 'or' before 'b word")
  expect screen.contains("5 Changes (0)") and screen.contains(warning_words)
}

test "u undoes the change under the cursor, which starts on the one just made" {
  var she = with_file("f1 -> a\nf2 -> b\nf3 -> c")
  _ = she.press("bf4 -> d\r{rewriting("c", "f5 -> c")}{page_of("c")}d{page_of("a")}d")
  expect she.press(down).contains("a.keys:1\n- f1 -> a\na.keys:3\n- f3 -> c\nnew:1\n+ f4 -> d\n")
  expect she.press("u").contains("a.keys:1\n- f1 -> a\nnew:1\n+ f4 -> d\n")
  expect she.press("{page_of("b")}du").contains("a.keys:1\n- f1 -> a\nnew:1\n+ f4 -> d\n")
  expect she.press("uu1{escape}").contains("a f1 always\nb f2 always\nc f3 always\n")
}

test "a cursor on the last row of a list stays in it when that row goes" {
  var she = with_file("f1 -> a\nf1 -> b\nf1 -> c")
  expect she.press("3{down}{down}1{down}{down}d3\r").contains("a on f1")
  expect she.press("1d1d1d1").contains("Changes (3)")
}

// Returns each screen of the Changes tab, from its top to its end.
fn Sitting.read_changes(edit self) -> Text {
  var shown = @press("5{home}")
  loop {
    row = @state.app.change_row
    screen = @press(down)
    if @state.app.change_row == row { return shown }
    shown.add("\n{screen}")
  }
}

fn moving_fill_down(keys: Str) -> Text {
  rewriting("fill_down", "{keys} -> table.fill_down when selection == table")
}

test "moving a shortcut ends its clash everywhere, and editing it back is no change" {
  var she = with_demo()
  screen = she.press("{ticking(1)}{moving_fill_down("ctrl+shift+d")}")
  expect screen.contains("Clashes (12) 4 Contexts 5 Changes (1)") and screen.contains(counts(0, 1))
  expect screen.contains("Gone from the Clashes tab\nctrl+d table.fill_down hides edit.duplicate\n")
  expect screen.contains("edit.duplicate goes from never to always") and screen.count("goes") == 1
  expect she.press("2/ctrl+shift+d\r").contains("s• d• f")
  expect she.press("1").contains("Selected contexts: Table selected\n")
  expect she.press("").contains("Search: fill_down 1 of")
  expect she.press("{moving_fill_down("ctrl+d    ")}")
    .contains("Clashes (13) 4 Contexts 5 Changes (0)")
  expect she.press("2").contains("\nctrl+shift+d c ctrl")
}

test "a second edit is the same change, and its words follow the ticks" {
  var she = with_demo()
  screen = she.press("{moving_fill_down("ctrl+shift+d")}{moving_fill_down("ctrl+b")}")
  expect screen.contains("Changes (1)") and screen.contains("""
    New rows: 1 Gone rows: 1 Possible slips: 0
    demo/tables.keys:1
    - ctrl+d -> table.fill_down when selection == table
    + ctrl+b -> table.fill_down when selection == table
    New on the Clashes tab
    ctrl+b › text.bold hides table.fill_down
    Gone from the Clashes tab
    ctrl+d table.fill_down hides edit.duplicate
    """)
  expect screen.contains("edit.duplicate goes from sometimes to always")
  expect screen.contains("table.fill_down goes from always to sometimes")

  ticked = she.press("{ticking(1)}5")
  expect ticked.contains("edit.duplicate goes from never to always")
  expect ticked.contains("table.fill_down goes from always to never")
  expect she.press("u").contains("Changes (0)")
}

test "a row with another word is another row, but one with a renamed command isn't" {
  var she = with_demo()
  screen = she.press(rewriting("transform", "ctrl+t -> image.transform when selection"))
  expect screen.contains("Clashes (13)") and screen.contains(counts(5, 5))
  shown = she.read_changes()
  for name in ["insert_row", "insert_column", "delete_row", "delete_column", "merge_cells"] {
    expect shown.contains("› image.transform hides table.{name} on ctrl+t ")
    expect shown.contains("ctrl+t image.transform starts table.{name} on ctrl+t ")
    expect shown.contains("table.{name} goes from always to never")
  }

  renamed = she.press(rewriting("transform", "ctrl+t -> image.warp when selection == image"))
  expect renamed.contains("Changes (1)") and renamed.contains(counts(0, 0))
  expect renamed.contains("No binding's word changes.")
}

test "a new binding has priority 0, and an edited one keeps its own" {
  var she = with_demo()
  added = she.press("2/escape\rbpanel.close when dialog\r")
  expect added.contains("{counts(3, 0)}new:1\n+ escape -> panel.close when dialog\n")
  for row in [
    "dialog.cancel hides panel.close",
    "close hides edit.deselect",
    "close hides slides.stop",
  ] {
    expect added.contains(row)
  }

  expect added.contains("panel.close is new: never (new:1)")

  moved = she.press("u{rewriting("dialog.cancel", "ctrl+r -> dialog.cancel when dialog")}")
  expect moved.contains("Changes (1)") and moved.contains("""
    New on the Clashes tab
    ctrl+r › dialog.cancel hides image.rotate
    ctrl+r › dialog.cancel hides table.fill_right
    Gone from the Clashes tab
    escape dialog.cancel hides edit.deselect
    escape dialog.cancel hides slides.stop
    """)
}

test "which contexts are unmatched, and which facts can be typed, follow the changes" {
  var she = with_demo()
  expect she.press("{page_of("image.")}d1d1d1d").contains("Clashes (8) 4 Contexts 5 Changes (4)")
  expect she.press("4").contains("Image selected ?")
  expect not she.press("5{home}{down}u4").contains("?")
  expect she.press("1").contains("image. 1 of") and she.press("").contains("image.crop")
  expect she.press("4nselecton\r").contains("no file has the fact 'selecton'")

  slip = she.press("{escape}1bctrl+e -> edit.comment when selecton\r")
  expect slip.contains("Possible slips: 1\n") and slip.contains("in the files has\nselecton\n")
  expect she.press("4nselecton\r").contains("[x] selecton selecton")
  expect not she.press("5").contains(warning_words)

  undone = she.press("u")
  expect undone.contains("Selected contexts: selecton ?\n") and undone.contains(warning_words)
  expect she.press("4nnot selecton\r").contains("no file has the fact 'selecton'")
}

test "three changes are left after a new binding is removed" {
  var she = with_demo()
  _ = she.press("bf2 -> a\r1bctrl+e -> edit.comment when selection // for review\r")
  _ = she.press("{page_of("insert_link")}d{moving_fill_down("ctrl+shift+d")}")
  expect she.press("1{escape}{home}d").contains("Clashes (9) 4 Contexts 5 Changes (3)")
}

test "the counts show at once and stay, and each of many rows can be reached" {
  var she = with_file(List.filled_by(100, n => "f1 -> c{n + 1}\n").join(""))
  expect she.press("{page_of("c100")}d").contains(counts(0, 99))
  shown = she.read_changes()
  for n in 1..=99 { expect shown.contains("f1 c100 hides c{n}\n") }
  expect shown.contains("c99 goes from never to always") and she.press("").contains(counts(0, 99))
}

test "Enter opens a new row as the Clashes tab does, and Esc comes back to it" {
  var she = with_file("f1 -> a\nf2 -> b\nf3 x -> c")
  listed = she.press("d1bf3 -> d\r{down}{down}")
  expect she.press("u") == listed
  opened = she.press("\r")
  expect opened.contains("c on f3 x\n") and she.press(escape) == listed
  expect she.press("3\r") == opened
}

test "all of a long line can be read, and undone from any part of it" {
  facts = List.filled_by(300, n => "panel{n}.open")
  var she = with_file("f1 -> a when {facts.join(" or ")}")
  _ = she.press("d")
  shown = she.read_changes()
  expect facts.filter(fact => not shown.contains(fact)) == []
  expect she.press("{home}{down.repeat(4)}u").contains("Changes (0)")
}
