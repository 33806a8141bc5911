test "the keyboard marks the keys that are in use with the held modifiers" {
  var she = with_small_app()
  with_ctrl = she.press("2")
  expect with_ctrl.contains("r t! y") and with_ctrl.contains("s d! f")
  expect with_ctrl.contains("In use: 1 plain, 2 ctrl")

  plain = she.press("c")
  expect plain.contains("esc• f1") and plain.contains("r t y")
}

test "each key that's drawn shows its own mark, on the smallest screen" {
  bound = each(keyboard.keycaps)
  var she = with_file("ctrl+{bound.label} -> a")
  _ = she.press("2")
  frame = she.frame()
  expect keyboard.keycaps.filter(keycap => mark_on(keycap, frame) != ' ') == [bound]
}

test "a key becomes free once the contexts that use it aren't selected" {
  var she = with_small_app()
  expect she.press("2/escape\r").contains("A complete shortcut.")

  in_table = she.press("4 2")
  expect in_table.contains("esc f1") and in_table.contains("Free in every selected context.")
  expect she.press("4{down} 2").contains("Table free\nDialog dialog.cancel when dialog")
}

test "Enter descends key by key, then opens the last, and Esc climbs back" {
  var she = with_small_app()
  at_first = she.press("2nn")
  screen = she.press("\r")
  expect screen.contains("ctrl+t d c ctrl") and screen.contains("a× s× d› f×")
  expect she.press("\r\r").contains("On these keys, in any context\nctrl+t d r › table.delete_row")
  expect she.press(escape.repeat(3)) == at_first
  expect with_small_app().press("4 2nn\r\r").contains("e r• t")
}

// Returns the sequence that's named above the keyboard.
fn current_keys(screen: Str) -> Text { screen.lines()[3].cut_text(" c ctrl ").0 }

test "Backspace climbs out of a sequence, and closes a key's page" {
  var she = with_demo()
  expect current_keys(she.press("2{ctrl('t')}\r")) == "ctrl+t c"
  board = she.press(backspace)
  expect current_keys(board) == "ctrl+t"
  expect she.press(" ").lines()[3] == "ctrl+t"
  expect she.press(backspace) == board
}

test "p skips back through the keys in use, and m and a hold Cmd and Alt" {
  var she = with_demo()
  expect ["2", "p", "p", "m", "a"].map(key => current_keys(she.press(key)))
    == ["ctrl+a", "ctrl+=", "ctrl+0", "ctrl+cmd+0", "ctrl+alt+cmd+0"]
}

test "typed keys that aren't keys are refused" {
  expect with_small_app().press("2/ctrl+tt\r").contains("'ctrl+tt' doesn't name a key")
  expect with_small_app().press("2/\r").contains("expected some keys")
}

test "pressing a shortcut itself shows what it does" {
  expect with_small_app()
    .press("2{ctrl('d')}")
    .contains("Table table.fill_down when selection == table")
  expect with_small_app().press("2{ctrl('t')}\r{ctrl('s')}").contains("ctrl+t ctrl+s c ctrl")
  expect with_small_app().press("2{ctrl('z')}").contains("ctrl+z c ctrl")
  expect with_small_app().press("2{kitty(100, held: 6)}").contains("ctrl+shift+d c ctrl")
}

test "a pressed key that could be one of the number pad's, or Ctrl-/, has that one named" {
  var she = with_file("ctrl+numpad_add -> a\nctrl+numpad0 -> b\nctrl+/ -> c")
  expect she.press("2{ctrl_pad_add}").contains("ctrl+numpad_add")
  expect she.press(ctrl_pad_0).contains("ctrl+numpad0")
  expect she.press(ctrl('_')).contains("ctrl+/")
}

// These have kitty's codes from 57399 on. With Num Lock off, ten of them have a second code.
fn pad_codes() -> List<(Int, Text)> {
  digits = List.filled_by(10, n => "{n}")
  signs = ["decimal", "divide", "multiply", "subtract", "add"].map(name => "_{name}")
  moving = ["4", "6", "8", "2", "9", "3", "7", "1", "0", "_decimal"]
  List.filled_by(15, at => (57399 + at, "numpad{(digits + signs)[at]}"))
    + List.filled_by(10, at => (57417 + at, "numpad{moving[at]}"))
}

test "whichever key of the pad is pressed, with whatever held, its whole sequence is named" {
  ((code, key), path) = (each(pad_codes()), each("", "ctrl+k "))
  (held, modifiers) =
    each((5, "ctrl+"), (6, "ctrl+shift+"), (3, "alt+"), (9, "cmd+"), (16, "ctrl+alt+shift+cmd+"))
  sequence = "{path}{modifiers}{key}"
  var she = with_file("{sequence} -> a")
  expect not she.press("2/{path}f1\r").contains(sequence)
  expect she.press(kitty(code, held)).replace("\n", " ").contains(sequence)
}

const other_key_words = "You may have pressed"

test "the other key is named beside the answer, and stays while the cursor does" {
  var she = with_file("ctrl+numpad0 -> a")
  screen = she.press("2{ctrl_pad_0}")
  expect screen.contains("{other_key_words} ctrl+numpad0, which you can spell after /.\nFree in")
  expect she.press(each("12", " {escape}", "\r{escape}", escape, "/{escape}")) == screen
  expect she.press("/ctrl+numpad0\r").contains("A complete shortcut.")
}

test "an arrow with a modifier is asked about, and could be on the number pad" {
  screen = with_file("ctrl+numpad4 -> a").press("2{ctrl_left}")
  expect current_keys(screen) == "ctrl+left"
  expect screen.contains(
    "{other_key_words} ctrl+numpad4, which you can spell after /.\nFree in every selected context."
  )
}

test "a key that was moved to or spelled, or that can't be another, has no such note" {
  var she = with_file("f1 ctrl+0 x -> a")
  expect she.press("2/f1 a\r{ctrl_pad_0}").contains(other_key_words)
  keys = each(right, up, "a", "n", "\r", escape, "/f1 ctrl+0\r", ctrl('e'), f5)
  expect not she.press(keys).contains(other_key_words)
}
