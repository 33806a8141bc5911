fn respelled(written: Str) -> Text { spell(parse_keys(written)) }

test "case, order and other names make no difference" {
  expect respelled("Shift+Control+K") == "ctrl+shift+k"
  expect respelled("meta+option+Esc   WIN+PgDn") == "alt+cmd+escape cmd+pagedown"
  expect respelled("ctrl+É") == respelled("ctrl+e\u{301}")
}

test "a shifted symbol is the key that it's on" {
  expect respelled("ctrl+? ctrl++ + shift+!") == "ctrl+shift+/ ctrl+shift+= shift+= shift+1"
  expect respelled("~ | \" }") == "shift+` shift+\\ shift+' shift+]"
}

// These are written out from NOTES.md and a US keyboard, and not taken from the program's tables.
test "each other name means its usual one" {
  expect respelled("control+a option+a command+a meta+a super+a win+a")
    == "ctrl+a alt+a cmd+a cmd+a cmd+a cmd+a"
  expect respelled("esc return bksp ins del pgup pgdn")
    == "escape enter backspace insert delete pageup pagedown"
  expect respelled("~ ! @ # $ % ^ & * ( ) _ + \{ } | : \" < > ?") == respelled(
    "` 1 2 3 4 5 6 7 8 9 0 - = [ ] \\ ; ' , . /".words().map(key => "shift+{key}").join(" ")
  )
}

test "each key that README.md names is a key of its own" {
  written = "escape enter tab space backspace insert delete home end pageup pagedown up down left"
    + " right f1 f10 f24 numpad0 numpad9 numpad_add numpad_subtract numpad_multiply numpad_divide"
    + " numpad_decimal"
  expect respelled(written) == written
}

// As a stroke of its own, one of these would make the key after it look free.
test "an invisible character isn't a key" {
  expect parse_keys("{each("\u{a0}", "\u{200b}", "\u{feff}", "\u{2028}")} f1") fails Mistake { .. }
}

test "what isn't a key is refused" {
  expect parse_stroke(
    each("ctrl", "ctrl+", "+k", "ctl+k", "ctrl+pgeup", "f25", "k+k", "\x01")
  ) fails Mistake { .. }
}

test "a stroke reads back from how it's shown" (modifiers: Modifiers) {
  for key in named_keys + ["a", "/", "="] {
    stroke = Stroke { modifiers, key }
    expect parse_stroke(stroke.text()) == stroke
  }
}
