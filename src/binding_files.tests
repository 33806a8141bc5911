import ./model { Fact, Files, When, World }
import ./samples { Sample }

fn parse_one(text: Str) -> Keymap { parse([BindingFile { name: "a.keys", text }]) }

fn mistakes_in(text: Str) -> List<Text> {
  _ = parse_one(text) catch e { return e.problems.map(problem => problem.text()) }
  []
}

test "each binding keeps its keys, its command and its line" {
  loaded =
    parse_one("\u{feff}// Files\r\n\r\nCtrl+K\ts -> save  // all\r\ng # -> open:https://help")
  expect loaded.bindings.map(it => "{strokes.spell(it.keys)} {it.command} {it.source.text()}")
    == ["ctrl+k s save a.keys:3", "g shift+3 open:https://help a.keys:4"]
}

test "a comment ends with its line, however that ends" {
  expect parse_one("// Help{each("\n", "\r\n", "\r")}f1 -> help").bindings.map(it => it.source.line)
    == [2]
}

test "every mistake is reported with its line" {
  expect mistakes_in("ctrl+s save\nf1 -> help\n-> save\nctrl+s ->\nctrl+sss -> save") == [
    "a.keys:1: expected KEYS -> COMMAND",
    "a.keys:3: expected keys before the ->",
    "a.keys:4: expected a command after the ->",
    "a.keys:5: 'ctrl+sss' doesn't name a key",
  ]
}

test "a condition follows the word when" {
  loaded = parse_one("f1 -> help when dialog == find // why\nf2 -> rename")
  expect loaded.bindings.map(it => it.written_condition) == ["dialog == find", ""]
  expect loaded.bindings.map(it => it.condition.is_true_in(conditions.Situation {}))
    == [false, true]
  expect mistakes_in("f1 -> help if dialog\nf1 -> help when")
    == ["a.keys:1: expected 'when' before 'if dialog'", "a.keys:2: expected a fact at the end"]
}

test "a priority lasts until the next one, or the end of its file" {
  loaded = parse([
    BindingFile { name: "a.keys", text: "a -> a\npriority 5\nb -> b\nc -> c\npriority -1\nd -> d" },
    BindingFile { name: "b.keys", text: "e -> e" },
  ])
  expect loaded.bindings.map(it => it.priority) == [0, 5, 5, -1, 0]
  expect mistakes_in("priority {each("", "high", "99999999999999999999")}")
    == ["a.keys:1: expected a whole number after 'priority'"]
}

test "rules say which situations can happen" {
  loaded = parse_one("never a and b\nalways a or b\nx -> x when a and b\nx -> x when not a")
  expect loaded.example_of([loaded.bindings[0].condition]) is none
  example = loaded.example_of([loaded.bindings[1].condition]) else panic("no example")
  expect example.settings.any((fact, setting) => loaded.names.text(fact) == "b" and setting == :on)
}

test "the first rule that leaves nothing possible is named" {
  expect mistakes_in("always a or b\nnever a\nalways c\nnever b\nnever c\ncontext C: c")
    == ["a.keys:4: with this rule, no situation could ever happen"]
}

test "a context has a name of its own, and can happen" {
  loaded = parse_one("context In a table : selection == table")
  expect loaded.contexts.map(it => "{it.name}/{it.written_condition}")
    == ["In a table/selection == table"]
  expect mistakes_in("context A\ncontext : a\ncontext A: a\ncontext A: b\ncontext C: c\nnever c")
    == [
      "a.keys:1: expected context NAME: CONDITION",
      "a.keys:2: expected a name before the :",
      "a.keys:4: there's already a context named 'A'",
      "a.keys:5: this context can never happen, so every key would look free in it",
    ]
}

test "any file is read or refused" (text: Text) { _ = mistakes_in(text) }

fn situation_of(world: World, known: Names) -> Situation {
  var names = copy known, situation = Situation {}
  for fact in Fact.all {
    situation.settings[names.add(fact.name)] = match world.states[Int(fact)] {
      :off => :off
      :unnamed => :on
      value => :value(names.add(value.name))
    }
  }

  situation
}

// Returns the places of the lines that pass the test, in order.
fn sources_where(written: [List<Text>], is_wanted: fn(Str) -> Bool) -> List<Source> {
  var sources = List<Source>()
  for at, lines in written {
    for index, line in lines {
      if is_wanted(line) { sources.push(Source { file: "{at}.keys", line: index + 1 }) }
    }
  }

  sources
}

test "every binding and rule is read back as it was written" (sample: Sample) {
  application = sample.application()
  (loaded, bindings) = (application.load(), application.bindings())
  expect loaded.bindings.map(it => it.source)
    == sources_where(model.written(application.files), line => line.contains("command"))
  for at, binding in loaded.bindings {
    expect strokes.spell(binding.keys) == bindings[at].keys.text()
    expect binding.command == "command{at}" and binding.priority == bindings[at].priority
    expect binding.written_condition == (bindings[at].when?.text() else "")
  }

  allowed = application.worlds()
  for world in model.worlds_allowed_by([]) {
    situation = situation_of(world, loaded.names)
    expect loaded.rules.is_true_in(situation) == allowed.has(world)
    expect loaded.bindings.map(it => it.condition.is_true_in(situation))
      == bindings.map(it => world.meets(it.when))
  }
}

table Slip           | line: Str {
  no_arrow           | "ctrl+j save"
  no_keys            | "-> save"
  no_command         | "ctrl+j -> // save"
  unknown_key        | "j ctrl+jj -> save"
  unknown_modifier   | "ctl+j -> save"
  two_bindings       | "j -> save ctrl+j -> open"
  two_conditions     | "j -> save when dialog notes"
  unfinished         | "j -> save when (dialog or"
  single_equals      | "j -> save when dialog = table"
  other_comment      | "# Saving"
  misspelled_keyword | "Never dialog"
  empty_rule         | "always"
  bound_keyword      | "never -> save"
  unnamed_context    | "context dialog"
  impossible_context | "context Nowhere: dialog and not dialog"
  wordy_priority     | "priority 1 j -> save"
}

test "just the wrong lines are reported, wherever they are" (
  sample: Sample,
  first: (Slip, u8),
  others: List<(Slip, u8)>,
) {
  files = sample.application().files
  if files.is_empty() { return }
  var written = model.written(files)
  for (slip, place) in [first] + others.first_items(3) {
    edit lines = written[place % files.size]
    lines.insert(place / 4 % (lines.size + 1), slip.line)
  }

  _ = parse(model.saved(files, written)) catch e {
    expect e.problems.map(it => it.source).sorted_by(source => (source.file[..], source.line))
      == sources_where(written, line => Slip.all.any(slip => slip.line == line))
    return
  }

  panic("the files were loaded")
}

test "the rule that's named is the first that leaves the model no situation" (files: Files) {
  written = model.written(files)
  rules = sources_where(written, line => line.starts_with("always") or line.starts_with("never"))
  var expected = List<Source>()
  for count in reverse 1..=files.size {
    if model.worlds_allowed_by(files[..count]).is_empty() {
      expected = rules.filter(source => source.file == "{count - 1}.keys")
    }
  }

  var reported = List<Source>()
  _ = parse(model.saved(files, written)) catch e { reported = e.problems.map(it => it.source) }
  expect reported == expected
}

test "a comment doesn't swallow the binding after a Unicode line separator" {
  expect parse_one("// Help\u{2028}f1 -> help").bindings.size == 1
}

test "an invisible mark before a key doesn't make a longer sequence" {
  expect mistakes_in("\u{fe0f} f1 -> help") == ["a.keys:1: '\u{fe0f}' doesn't name a key"]
}

test "no-break spaces don't make a condition part of the command" {
  expect mistakes_in("f1 -> help\u{a0}when\u{a0}dialog")
    == ["a.keys:1: expected plain spaces in 'help\u{a0}when\u{a0}dialog'"]
}

fn characters_that_are(property: Str) -> List<Char> {
  ranges = unicode.property_ranges(property) else panic("there's no such property")
  var found = List<Char>()
  for range in ranges.chunks(2) {
    for code in range[0]..=range[1] {
      found.push(Char.of(u32(code)) else panic("it's no character"))
    }
  }

  found
}

fn is_refused_or_saves(text: Str) -> Bool {
  loaded = parse_one(text) catch _ { return true }
  loaded.bindings.map(it => "{strokes.spell(it.keys)}/{it.written_condition}")
    == ["ctrl+k s/dialog"]
}

test "a line with characters that can't be seen is read as it looks, or refused" {
  words = "ctrl+k s -> save when dialog".words().list()
  var lines = List<Text>()
  for at in 0..=words.size {
    (before, after) = (words[..at].join(" "), words[at..])
    for space in characters_that_are("White_Space") {
      if not space.is_unsafe_to_print() { lines.push("{before} {after.join("{space}")}") }
    }

    for mark in characters_that_are("Default_Ignorable_Code_Point") {
      lines.push("{before} {mark} {after.join(" ")}")
    }
  }

  expect lines.first_where(line => not is_refused_or_saves(line)) is none
}

test "# is still a key anywhere else" {
  expect parse_one("shift+3 -> a\nctrl+# -> b\ng # -> c").bindings.map(it => strokes.spell(it.keys))
    == ["shift+3", "ctrl+shift+3", "g shift+3"]
}

test "no odd space or invisible mark before a # gets its line loaded" {
  hidden = characters_that_are("White_Space") + characters_that_are("Default_Ignorable_Code_Point")
  expect hidden.filter(
    char => ["", " "].any(gap => mistakes_in("{char}{gap}# ctrl+s -> save").is_empty())
  ) == []
}

table Indent | text: Str {
  flush      | ""
  spaces     | "  "
  tab        | "\t "
}

test "any line with # put before it is refused, and nothing else is" (
  sample: Sample,
  place: (u8, u8),
  before: Indent,
  after: Indent,
) {
  files = sample.application().files
  if files.is_empty() { return }
  var written = model.written(files)
  file = place.0 % files.size
  written[file].append(["context A: dialog or not dialog"])
  index = place.1 % written[file].size
  written[file][index] = "{before.text}#{after.text}{written[file][index]}"

  _ = parse(model.saved(files, written)) catch e {
    [problem] = e.problems else panic("{e.problems}")
    expect problem.source == Source { file: "{file}.keys", line: index + 1 }
    expect problem.message.contains("//") and problem.message.contains("shift+3")
    return
  }

  panic("the files were loaded")
}

test "a stray character in a context's condition never changes its name" (when: When, place: u8) {
  condition = when.text()
  at = place % (condition.size + 1)
  for byte in u8(' ')..=u8('~') {
    line = "context Edit: {condition[..at]}{Char(byte)}{condition[at..]}"
    loaded = parse_one(line) catch _ { continue }
    expect loaded.contexts.map(it => it.name) == ["Edit"]
  }
}

test "a colon in a comment is no part of a context" {
  loaded = parse_one("context All dialogs: dialog // note: any kind")
  expect loaded.contexts.map(it => "{it.name}/{it.written_condition}") == ["All dialogs/dialog"]
}

test "a binding keeps its whole line, without the spaces at its ends" {
  expect parse_one("\u{feff} \tF1\t->  help // why \r\nf2->a").bindings.map(it => it.written)
    == ["F1\t->  help // why", "f2->a"]
}

fn typed(text: Str) -> Binding {
  var names = Names.new()
  parse_typed(text, Source { file: "a.keys", line: 1 }, 0, edit names)
}

fn refusal_of(text: Str) -> Text {
  _ = typed(text) catch e { return e.message }
  "none"
}

test refusal_of {
  "f1 -> help // why"           => "none"
  "ctrl+d ->"                   => "expected a command after the ->"
  ""                            => "expected KEYS -> COMMAND"
  "// a note"                   => "expected KEYS -> COMMAND"
  "never dialog"                => "expected a binding, and not a rule"
  "priority 5"                  => "expected a binding, and not a priority"
  "context A: dialog"           => "expected a binding, and not a context"
  "f1 -> a // x\u{2028}f2 -> b" => "expected just one line"
  "f1 -> a\r"                   => "expected just one line"
}

test "a typed line is read as it is in a file" (sample: Sample, slip: Slip) {
  for line in model.written(sample.application().files).flat_map(lines => lines) + [slip.line] {
    in_file = parse_one(line).bindings catch _ { [] }
    expect (List.filled(1, typed(line)) catch _ { [] }) == in_file
  }
}
