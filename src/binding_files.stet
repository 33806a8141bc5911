// Turns the text of binding files into a keymap. README.md describes the format.
import ./condition_text
import ./conditions { Condition, Names, all_of, opposite_of }
import ./keymap { Binding, Context, Keymap, Keys, Source }
import ./solver
import ./strokes { Mistake }

pub data BindingFile { name: Text, text: Text }

// Has a line such as "tables.keys:3: …" for each mistake.
pub data Unreadable { mistakes: List<Text> }

type Statement = binding(Binding) | context(Context) | rule(Condition) | priority(Int)

// Fails if any line is wrong, since a binding that was left out would make its key look free.
pub fn parse(files: [BindingFile]) -> Keymap {
  var bindings = List<Binding>(), names = Names.new(), mistakes = List<Text>()
  var contexts = List<(Source, Context)>(), rules = List<(Source, Condition)>()
  for file in files {
    var priority = 0
    for index, line in lines_of(file.text) {
      source = Source { file: file.name, line: index + 1 }
      text = without_comment(line).trim()
      if text.is_empty() { continue }

      statement = parse_statement(text, source, priority, edit names) catch e {
        mistakes.push("{source.text()}: {e.message}")
        continue
      }

      match take statement {
        :binding(binding) => bindings.push(binding)
        :context(context) => contexts.push((source, context))
        :rule(rule) => rules.push((source, rule))
        :priority(number) => priority = number
      }
    }
  }

  var loaded = Keymap.new(all_of(rules.map(rule => rule.1)), names)
  for binding in take bindings { loaded.add_binding(binding) }
  if first_contradiction(rules) is some(source) {
    mistakes.push("{source.text()}: with this rule, no situation could ever happen")
    fail Unreadable { mistakes }
  }

  for (source, context) in contexts {
    loaded.add_context(context) catch e { mistakes.push("{source.text()}: {e.message}") }
  }

  if not mistakes.is_empty() { fail Unreadable { mistakes } }
  loaded
}

// Rules that can't all hold would make every key look free.
fn first_contradiction(rules: [(Source, Condition)]) -> Source? {
  all_rules = rules.map(rule => rule.1)
  if solver.can_be_true(all_of(all_rules)) { return none }
  counts = List.filled_by(rules.size, at => at + 1)
  rules[counts.partition_point(count => solver.can_be_true(all_of(copy all_rules[..count])))].0
}

// A CR by itself ends a line too, or a comment would swallow the bindings after it.
fn lines_of(text: Str) -> List<Str> {
  text.trim_prefix("\u{feff}").lines().flat_map(line => line.split('\r').list())
}

// A // inside a word isn't a comment, since a command may hold a URL.
fn without_comment(line: Str) -> Str {
  for at in 0..line.size {
    if line.bytes[at..].starts_with("//") and (at == 0 or line[at - 1].is_space()) {
      return line[..at]
    }
  }

  line
}

// Returns the first word, and what follows it.
fn split_word(text: Str) -> (Str, Str) {
  trimmed = text.trim()
  end = trimmed.bytes.find_where(byte => byte.is_space()) else trimmed.size
  (trimmed[..end], trimmed[end..].trim())
}

fn parse_statement(text: Str, source: Source, priority: Int, edit names: Names) -> Statement {
  (keyword, rest) = split_word(text)
  match keyword {
    "always" => :rule(condition_text.parse(rest, edit names))
    "never" => :rule(opposite_of(condition_text.parse(rest, edit names)))
    "context" => :context(parse_context(rest, edit names))
    "priority" => :priority(rest.to_int()
      else fail Mistake { message: "expected a whole number after 'priority'" })
    else => :binding(parse_binding(text, source, priority, edit names))
  }
}

fn parse_context(text: Str, edit names: Names) -> Context {
  (name, some(rest)) = text.cut_last(':')
    else fail Mistake { message: "expected context NAME: CONDITION" }
  if name.is_blank() { fail Mistake { message: "expected a name before the :" } }
  written_condition = rest.trim()
  Context {
    name: name.trim(),
    condition: condition_text.parse(written_condition, edit names),
    written_condition,
  }
}

fn parse_binding(text: Str, source: Source, priority: Int, edit names: Names) -> Binding {
  (written_keys, some(action)) = text.cut_text("->")
    else fail Mistake { message: "expected KEYS -> COMMAND" }
  keys = Keys.of(strokes.parse_keys(written_keys))
    else fail Mistake { message: "expected keys before the ->" }
  (command, rest) = split_word(action)
  if command.is_empty() { fail Mistake { message: "expected a command after the ->" } }

  (keyword, written_condition) = split_word(rest)
  condition = match keyword {
    "" => conditions.anywhere()
    "when" => condition_text.parse(written_condition, edit names)
    else => fail Mistake { message: "expected 'when' before '{rest}'" }
  }

  Binding { keys, command, condition, written_condition, priority, source }
}
