fn parse_one(text: Str) -> Keymap { parse([BindingFile { name: "a.keys", text }]) }

fn mistakes_in(text: Str) -> List<Text> {
  _ = parse_one(text) catch e { return e.problems.map(problem => problem.text()) }
  []
}

test "each binding keeps its keys, its command and its line" {
  loaded = parse_one("\u{feff}// Files\r\n\r\nCtrl+K\ts -> save  // all\r\n# -> open:https://help")
  expect loaded.bindings.map(it => "{strokes.spell(it.keys)} {it.command} {it.source.text()}")
    == ["ctrl+k s save a.keys:3", "shift+3 open:https://help a.keys:4"]
}

test "a comment ends with its line, however that ends" {
  expect parse_one("// Help{each("\n", "\r\n", "\r")}f1 -> help").bindings.map(it => it.source.line)
    == [2]
}

test "every mistake is reported with its line" {
  expect mistakes_in("ctrl+s save\nf1 -> help\n-> save\nctrl+s ->\nctrl+sss -> save") == [
    "a.keys:1: expected KEYS -> COMMAND",
    "a.keys:3: expected keys before the ->",
    "a.keys:4: expected a command after the ->",
    "a.keys:5: 'ctrl+sss' doesn't name a key",
  ]
}

test "a condition follows the word when" {
  loaded = parse_one("f1 -> help when dialog == find // why\nf2 -> rename")
  expect loaded.bindings.map(it => it.written_condition) == ["dialog == find", ""]
  expect loaded.bindings.map(it => it.condition.is_true_in(conditions.Situation {}))
    == [false, true]
  expect mistakes_in("f1 -> help if dialog\nf1 -> help when")
    == ["a.keys:1: expected 'when' before 'if dialog'", "a.keys:2: expected a fact at the end"]
}

test "a priority lasts until the next one, or the end of its file" {
  loaded = parse([
    BindingFile { name: "a.keys", text: "a -> a\npriority 5\nb -> b\nc -> c\npriority -1\nd -> d" },
    BindingFile { name: "b.keys", text: "e -> e" },
  ])
  expect loaded.bindings.map(it => it.priority) == [0, 5, 5, -1, 0]
  expect mistakes_in("priority {each("", "high", "99999999999999999999")}")
    == ["a.keys:1: expected a whole number after 'priority'"]
}

test "rules say which situations can happen" {
  loaded = parse_one("never a and b\nalways a or b\nx -> x when a and b\nx -> x when not a")
  expect loaded.example_of([loaded.bindings[0].condition]) is none
  example = loaded.example_of([loaded.bindings[1].condition]) else panic("no example")
  expect example.settings.any((fact, setting) => loaded.names.text(fact) == "b" and setting == :on)
}

test "the first rule that leaves nothing possible is named" {
  expect mistakes_in("always a or b\nnever a\nalways c\nnever b\nnever c\ncontext C: c")
    == ["a.keys:4: with this rule, no situation could ever happen"]
}

test "a context has a name of its own, and can happen" {
  loaded = parse_one("context In a table : selection == table")
  expect loaded.contexts.map(it => "{it.name}/{it.written_condition}")
    == ["In a table/selection == table"]
  expect mistakes_in("context A\ncontext : a\ncontext A: a\ncontext A: b\ncontext C: c\nnever c")
    == [
      "a.keys:1: expected context NAME: CONDITION",
      "a.keys:2: expected a name before the :",
      "a.keys:4: there's already a context named 'A'",
      "a.keys:5: this context can never happen, so every key would look free in it",
    ]
}

test "any file is read or refused" (text: Text) { _ = mistakes_in(text) }
