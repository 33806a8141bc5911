fn parse_one(text: Str) -> Keymap { parse([BindingFile { name: "a.keys", text }]) }

fn mistakes_in(text: Str) -> List<Text> {
  _ = parse_one(text) catch e { return e.mistakes }
  []
}

test "each binding keeps its keys, its command and its line" {
  loaded = parse_one("\u{feff}// Files\r\n\r\nCtrl+K\ts -> save  // all\r\n# -> open:https://help")
  expect loaded.bindings.map(it => "{strokes.spell(it.keys)} {it.command} {it.source.text()}")
    == ["ctrl+k s save a.keys:3", "shift+3 open:https://help a.keys:4"]
}

test "every mistake is reported with its line" {
  expect mistakes_in("ctrl+s save\nf1 -> help\n-> save\nctrl+s ->\nctrl+sss -> save") == [
    "a.keys:1: expected KEYS -> COMMAND",
    "a.keys:3: expected keys before the ->",
    "a.keys:4: expected a command after the ->",
    "a.keys:5: 'ctrl+sss' doesn't name a key",
  ]
}

test "a condition follows the word when" {
  loaded = parse_one("f1 -> help when dialog == find // why\nf2 -> rename")
  expect loaded.bindings.map(it => it.written_condition) == ["dialog == find", ""]
  expect loaded.bindings.map(it => it.condition.is_true_in(conditions.Situation {}))
    == [false, true]
  expect mistakes_in("f1 -> help if dialog\nf1 -> help when")
    == ["a.keys:1: expected 'when' before 'if dialog'", "a.keys:2: expected a fact at the end"]
}
