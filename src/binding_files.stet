// Turns the text of binding files into a keymap. README.md describes the format.
import ./condition_text
import ./conditions { Condition, Names, all_of, opposite_of }
import ./file_lines { BindingFile, Line, split_word }
import ./keymap { Binding, Context, Keymap, Keys, Source }
import ./solver
import ./strokes { Mistake }

// Has a line such as "tables.keys:3: …" for each mistake.
pub data Unreadable { mistakes: List<Text> }

type Statement = binding(Binding) | context(Context) | rule(Condition) | priority(Int)

// Fails if any line is wrong, since a binding that was left out would make its key look free.
pub fn parse(files: [BindingFile]) -> Keymap {
  var bindings = List<Binding>(), names = Names.new(), mistakes = List<Text>()
  var contexts = List<(Source, Context)>(), rules = List<(Source, Condition)>()
  var file = 0, priority = 0
  for line in file_lines.lines_in(files) {
    if line.file != file { (file, priority) = (line.file, 0) }
    statement = parse_statement(line, priority, edit names) catch e {
      mistakes.push("{line.source.text()}: {e.message}")
      continue
    }

    match take statement {
      :binding(binding) => bindings.push(binding)
      :context(context) => contexts.push((line.source, context))
      :rule(rule) => rules.push((line.source, rule))
      :priority(number) => priority = number
    }
  }

  var loaded = Keymap.new(all_of(rules.map(rule => rule.1)), names)
  for binding in take bindings { loaded.add_binding(binding) }
  if first_contradiction(rules) is some(source) {
    mistakes.push("{source.text()}: with this rule, no situation could ever happen")
    fail Unreadable { mistakes }
  }

  for (source, context) in contexts {
    loaded.add_context(context) catch e { mistakes.push("{source.text()}: {e.message}") }
  }

  if not mistakes.is_empty() { fail Unreadable { mistakes } }
  loaded
}

// Rules that can't all hold would make every key look free.
fn first_contradiction(rules: [(Source, Condition)]) -> Source? {
  all_rules = rules.map(rule => rule.1)
  if solver.can_be_true(all_of(all_rules)) { return none }
  counts = List.filled_by(rules.size, at => at + 1)
  rules[counts.partition_point(count => solver.can_be_true(all_of(copy all_rules[..count])))].0
}

fn parse_statement(line: Line, priority: Int, edit names: Names) -> Statement {
  (keyword, rest) = split_word(line.text)
  match line.kind {
    :rule if keyword == "always" => :rule(condition_text.parse(rest, edit names))
    :rule => :rule(opposite_of(condition_text.parse(rest, edit names)))
    :context => :context(parse_context(rest, edit names))
    :priority => :priority(rest.to_int()
      else fail Mistake { message: "expected a whole number after 'priority'" })
    :binding => :binding(parse_binding(line.text, line.source, priority, edit names))
  }
}

fn parse_context(text: Str, edit names: Names) -> Context {
  (name, some(rest)) = text.cut_last(':')
    else fail Mistake { message: "expected context NAME: CONDITION" }
  if name.is_blank() { fail Mistake { message: "expected a name before the :" } }
  written_condition = rest.trim()
  Context {
    name: name.trim(),
    condition: condition_text.parse(written_condition, edit names),
    written_condition,
  }
}

fn parse_binding(text: Str, source: Source, priority: Int, edit names: Names) -> Binding {
  (written_keys, some(action)) = text.cut_text("->")
    else fail Mistake { message: "expected KEYS -> COMMAND" }
  keys = Keys.of(strokes.parse_keys(written_keys))
    else fail Mistake { message: "expected keys before the ->" }
  (command, rest) = split_word(action)
  if command.is_empty() { fail Mistake { message: "expected a command after the ->" } }

  (keyword, written_condition) = split_word(rest)
  condition = match keyword {
    "" => conditions.anywhere()
    "when" => condition_text.parse(written_condition, edit names)
    else => fail Mistake { message: "expected 'when' before '{rest}'" }
  }

  Binding { keys, command, condition, written_condition, priority, source }
}
