// Turns the text of binding files into a keymap. README.md describes the format.
import ./condition_text
import ./conditions { Names }
import ./keymap { Binding, Keymap, Keys, Source }
import ./strokes { Mistake }

pub data BindingFile { name: Text, text: Text }

// Has a line such as "tables.keys:3: …" for each mistake.
pub data Unreadable { mistakes: List<Text> }

// Fails if any line is wrong, since a binding that was left out would make its key look free.
pub fn parse(files: [BindingFile]) -> Keymap {
  var bindings = List<Binding>(), mistakes = List<Text>(), names = Names.new()
  for file in files {
    for index, line in file.text.trim_prefix("\u{feff}").lines() {
      source = Source { file: file.name, line: index + 1 }
      statement = without_comment(line).trim()
      if statement.is_empty() { continue }

      bindings.push(parse_binding(statement, source, edit names)) catch e {
        mistakes.push("{source.text()}: {e.message}")
      }
    }
  }

  if not mistakes.is_empty() { fail Unreadable { mistakes } }
  Keymap { bindings, names }
}

// A // inside a word isn't a comment, since a command may hold a URL.
fn without_comment(line: Str) -> Str {
  for at in 0..line.size {
    if line.bytes[at..].starts_with("//") and (at == 0 or line[at - 1].is_space()) {
      return line[..at]
    }
  }

  line
}

// Returns the first word, and what follows it.
fn split_word(text: Str) -> (Str, Str) {
  trimmed = text.trim()
  end = trimmed.bytes.find_where(byte => byte.is_space()) else trimmed.size
  (trimmed[..end], trimmed[end..].trim())
}

fn parse_binding(statement: Str, source: Source, edit names: Names) -> Binding {
  (written_keys, some(action)) = statement.cut_text("->")
    else fail Mistake { message: "expected KEYS -> COMMAND" }
  keys = Keys.of(strokes.parse_keys(written_keys))
    else fail Mistake { message: "expected keys before the ->" }
  (command, rest) = split_word(action)
  if command.is_empty() { fail Mistake { message: "expected a command after the ->" } }

  (keyword, written_condition) = split_word(rest)
  condition = match keyword {
    "" => conditions.anywhere()
    "when" => condition_text.parse(written_condition, edit names)
    else => fail Mistake { message: "expected 'when' before '{rest}'" }
  }

  Binding { keys, command, condition, written_condition, source }
}
