// Turns the text of binding files into a keymap. README.md describes the format.
import unicode
import ./condition_text
import ./conditions { Condition, Names, Situation, all_of, holds, opposite_of }
import ./file_lines { BindingFile, Kind, Line, split_word }
import ./keymap { Binding, Context, Keymap, Keys, Source, is_reserved }
import ./solver
import ./strokes { Mistake }

// A mistake, and the line that it's on.
pub data Problem { source: Source, message: Text }

pub fn Problem.text(self) -> Text { "{@source.text()}: {@message}" }

pub data Unreadable { problems: List<Problem> }

type Statement = binding(Binding) | context(Context) | rule(Condition) | priority(Int)

// What the lines say, before the rules and the contexts are checked against each other.
data Draft {
  bindings: List<Binding> = [],
  contexts: List<(Source, Context)> = [],
  rules: List<(Source, Condition)> = [],
  problems: List<Problem> = [],
  names: Names = Names.new(),
}

// Every line was read, some situation can happen, and so can each context, under a name of its own.
spec fn is_sound(draft: Draft) -> Bool {
  draft.problems.is_empty()
    and (any situation: Situation { all_hold(draft.rules, situation) })
    and every at, (_, context) in draft.contexts {
      not is_reserved(context.name)
        and (every earlier in 0..at { draft.contexts[earlier].1.name != context.name })
        and any situation: Situation {
          all_hold(draft.rules, situation) and holds(context.condition, situation)
        }
    }
}

spec fn sources_of(lines: [Line], kind: Kind) -> [Source] {
  lines.filter(line => line.kind == kind).map(line => line.source)
}

// Fails if any line is wrong, since a binding that was left out would make its key look free.
pub fn parse(files: [BindingFile]) -> Keymap {
  spec lines = file_lines.lines_in(files)
  spec said = read_lines(lines)

  // There's a binding for each line that has one, in their order, and likewise a context.
  claim if succeeds {
    result.bindings.map(binding => binding.source) == sources_of(lines, :binding)
      and result.contexts.size == sources_of(lines, :context).size
  }

  // The keymap has just what the lines say, and none of them was wrong.
  claim if succeeds {
    said.problems.is_empty()
      and identical(result.bindings, said.bindings)
      and identical(result.contexts, said.contexts.map(context => context.1))
      and every situation: Situation {
        holds(result.rules, situation) == all_hold(said.rules, situation)
      }
  }

  // If the rules allowed no situation, every key would look free.
  claim if succeeds {
    any situation: Situation { holds(result.rules, situation) }
  }

  // Nothing that was commented out with # is loaded.
  claim if succeeds {
    every line in lines { not line.text.starts_with("#") }
  }

  // Files with nothing wrong are never refused.
  claim if is_sound(said) { succeeds }

  // A refusal names a line, and each one that couldn't be read.
  claim if fails Unreadable { problems } {
    not problems.is_empty() and said.problems.is_prefix_of(problems)
  }

  Draft { bindings, contexts, rules, problems: misread, names } =
    read_lines(file_lines.lines_in(files))
  var problems = misread
  if first_contradiction(rules) is some(source) {
    problems.push(Problem { source, message: "with this rule, no situation could ever happen" })
    fail Unreadable { problems }
  }

  var loaded = Keymap.new(all_of(rules.map(rule => rule.1)), names)
  for at, binding in take bindings {
    invariant identical(loaded.bindings, said.bindings[..at])

    loaded.add_binding(binding)
  }

  for at, (source, context) in contexts {
    invariant if problems.is_empty() {
      identical(loaded.contexts, contexts[..at].map(each => each.1))
    }

    invariant if is_sound(said) { problems.is_empty() }

    loaded.add_context(context) catch e { problems.push(Problem { source, message: e.message }) }
  }

  if not problems.is_empty() { fail Unreadable { problems } }
  loaded
}

spec fn Draft.has_taken(self, line: Line) -> Bool {
  match line.kind {
    :binding => any binding in @bindings { binding.source == line.source }
    :context => any context in @contexts { context.0 == line.source }
    :rule => any rule in @rules { rule.0 == line.source }
    :priority => split_word(line.text).1.to_int() is not none
  }
}

fn read_lines(lines: [Line]) -> Draft {
  // Each line is either taken or reported.
  claim every line in lines {
    result.has_taken(line) or any problem in result.problems { problem.source == line.source }
  }

  claim if result.problems.is_empty() {
    every line in lines { not line.text.starts_with("#") }
  }

  claim if result.problems.is_empty() {
    result.bindings.map(binding => binding.source) == sources_of(lines, :binding)
      and result.contexts.map(context => context.0) == sources_of(lines, :context)
      and result.rules.map(rule => rule.0) == sources_of(lines, :rule)
  }

  var draft = Draft {}, file = 0, priority = 0
  for line in lines {
    if line.file != file { (file, priority) = (line.file, 0) }
    statement = parse_statement(line, priority, edit draft.names) catch e {
      draft.problems.push(Problem { source: line.source, message: e.message })
      continue
    }

    match take statement {
      :binding(binding) => draft.bindings.push(binding)
      :context(context) => draft.contexts.push((line.source, context))
      :rule(rule) => draft.rules.push((line.source, rule))
      :priority(number) => priority = number
    }
  }

  draft
}

spec fn all_hold(rules: [(Source, Condition)], situation: Situation) -> Bool {
  every rule in rules { holds(rule.1, situation) }
}

// Rules that can't all hold would make every key look free.
fn first_contradiction(rules: [(Source, Condition)]) -> Source? {
  claim (result is none) == any situation: Situation { all_hold(rules, situation) }

  all_rules = rules.map(rule => rule.1)
  if solver.can_be_true(all_of(all_rules)) { return none }
  counts = List.filled_by(rules.size, at => at + 1)
  rules[counts.partition_point(count => solver.can_be_true(all_of(copy all_rules[..count])))].0
}

fn parse_statement(line: Line, priority: Int, edit names: Names) -> Statement {
  claim if succeeds {
    match result {
      :binding(binding) =>
        line.kind == :binding and binding.source == line.source and binding.priority == priority
      :context(context) => line.kind == :context and context.source == line.source
      :rule(_) => line.kind == :rule
      :priority(number) => line.kind == :priority and split_word(line.text).1.to_int() == number
    }
  }

  if line.text.starts_with("#") {
    fail Mistake {
      message: "a line can't begin with #, since // starts a comment and the key is spelled shift+3 here",
    }
  }

  (keyword, rest) = split_word(line.text)
  match line.kind {
    :rule if keyword == "always" => :rule(condition_text.parse(rest, edit names))
    :rule => :rule(opposite_of(condition_text.parse(rest, edit names)))
    :context => :context(parse_context(rest, line.source, edit names))
    :priority => :priority(rest.to_int()
      else fail Mistake { message: "expected a whole number after 'priority'" })
    :binding => :binding(parse_binding(line, priority, edit names))
  }
}

fn parse_context(text: Str, source: Source, edit names: Names) -> Context {
  (name, some(rest)) = text.cut(':')
    else fail Mistake { message: "expected context NAME: CONDITION" }
  if name.is_blank() { fail Mistake { message: "expected a name before the :" } }
  if rest.has(':') {
    fail Mistake {
      message: "expected just one :, since neither a name nor a condition can have one",
    }
  }

  written_condition = rest.trim()
  Context {
    name: name.trim(),
    condition: condition_text.parse(written_condition, edit names),
    written_condition,
    source,
  }
}

// Reads what was typed as a file's line is read, but accepts only a binding.
pub fn parse_typed(text: Str, source: Source, priority: Int, edit names: Names) -> Binding {
  claim if succeeds { result.source == source and result.priority == priority }

  line = file_lines.typed_line(text, source)
  if line.kind == :binding and parse_statement(line, priority, edit names) is :binding(binding) {
    return binding
  }

  fail Mistake { message: "expected a binding, and not a {line.kind.name}" }
}

fn parse_binding(line: Line, priority: Int, edit names: Names) -> Binding {
  (written_keys, some(action)) = line.text.cut_text("->")
    else fail Mistake { message: "expected KEYS -> COMMAND" }
  keys = Keys.of(strokes.parse_keys(written_keys))
    else fail Mistake { message: "expected keys before the ->" }
  (command, rest) = split_word(action)
  if command.is_empty() { fail Mistake { message: "expected a command after the ->" } }
  if unicode.words(command).size != 1 {
    fail Mistake { message: "expected plain spaces in '{command}'" }
  }

  (keyword, written_condition) = split_word(rest)
  condition = match keyword {
    "" => conditions.anywhere()
    "when" => condition_text.parse(written_condition, edit names)
    else => fail Mistake { message: "expected 'when' before '{rest}'" }
  }

  Binding {
    keys,
    command,
    condition,
    written_condition,
    priority,
    source: line.source,
    written: line.written,
  }
}
