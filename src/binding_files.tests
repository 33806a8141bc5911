fn parse_one(text: Str) -> Keymap { parse([BindingFile { name: "a.keys", text }]) }

fn mistakes_in(text: Str) -> List<Text> {
  _ = parse_one(text) catch e { return e.mistakes }
  []
}

test "each binding keeps its keys, its command and its line" {
  loaded = parse_one("\u{feff}// Files\r\n\r\nCtrl+K\ts -> save  // all\r\n# -> open:https://help")
  expect loaded.bindings.map(it => "{strokes.spell(it.keys)} {it.command} {it.source.text()}")
    == ["ctrl+k s save a.keys:3", "shift+3 open:https://help a.keys:4"]
}

test "every mistake is reported with its line" {
  expect mistakes_in("ctrl+s save\nf1 -> help\n-> save\nctrl+s ->\nctrl+sss -> save") == [
    "a.keys:1: expected KEYS -> COMMAND",
    "a.keys:3: expected keys before the ->",
    "a.keys:4: expected a command after the ->",
    "a.keys:5: 'ctrl+sss' doesn't name a key",
  ]
}
