fn respelled(written: Str) -> Text { spell(parse_keys(written)) }

test "case, order and other names make no difference" {
  expect respelled("Shift+Control+K") == "ctrl+shift+k"
  expect respelled("meta+option+Esc   WIN+PgDn") == "alt+cmd+escape cmd+pagedown"
  expect respelled("ctrl+É") == respelled("ctrl+e\u{301}")
}

test "a shifted symbol is the key that it's on" {
  expect respelled("ctrl+? ctrl++ + shift+!") == "ctrl+shift+/ ctrl+shift+= shift+= shift+1"
  expect respelled("~ | \" }") == "shift+` shift+\\ shift+' shift+]"
}

test "what isn't a key is refused" {
  expect parse_stroke(
    each("ctrl", "ctrl+", "+k", "ctl+k", "ctrl+pgeup", "f25", "k+k", "\x01")
  ) fails Mistake { .. }
}

test "a stroke reads back from how it's shown" (modifiers: Modifiers) {
  for key in named_keys + ["a", "/", "="] {
    stroke = Stroke { modifiers, key }
    expect parse_stroke(stroke.text()) == stroke
  }
}
