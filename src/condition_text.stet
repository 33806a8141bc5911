// Reads conditions such as "selection == table and not (dialog or read_only)", and puts situations
// into words.
import scan
import ./conditions { Condition, Name, Names, Question, Situation, all_of, any_of, opposite_of }
import ./strokes { Mistake }

const name_characters =
  ascii_set_where(c => c is 'a'..='z' | 'A'..='Z' | '0'..='9' | '_' | '.' | '-')

pub fn parse(text: Str, edit names: Names) -> Condition {
  var input = scan.new(text)
  condition = parse_either(edit input, edit names) catch TooDeep(_) {
    fail Mistake { message: "the condition is nested too deeply" }
  }

  if input.skip_to_token() is not none { fail expected("'and' or 'or'", input) }
  condition
}

// Accepts only the facts and values that are already known. A misspelled value in a context would
// make the keys of the real one look free.
pub fn parse_known(text: Str, known: Names) -> Condition {
  var names = copy known
  condition = parse(text, edit names)
  for fact, values in names.values_of {
    known_values = known.values_of.get(fact)
      else fail Mistake { message: "no file has the fact '{names.text(fact)}'" }
    if values.difference(known_values).keys().first() is some(value) {
      fail Mistake { message: "no file gives {names.text(fact)} the value '{names.text(value)}'" }
    }
  }

  condition
}

fn expected(what: Str, input: scan.Scanner) -> Mistake {
  rest = input.rest.trim()
  place = if rest.is_empty() { "at the end" } else { "before '{rest}'" }
  Mistake { message: "expected {what} {place}" }
}

fn parse_either(edit input: scan.Scanner, edit names: Names) -> Condition {
  var parts: List<Condition> = [parse_all(edit input, edit names)]
  while input.eat_keyword("or", name_characters) { parts.push(parse_all(edit input, edit names)) }
  if parts is [only] { only } else { any_of(parts) }
}

fn parse_all(edit input: scan.Scanner, edit names: Names) -> Condition {
  var parts: List<Condition> = [parse_term(edit input, edit names)]
  while input.eat_keyword("and", name_characters) { parts.push(parse_term(edit input, edit names)) }
  if parts is [only] { only } else { all_of(parts) }
}

fn parse_term(edit input: scan.Scanner, edit names: Names) -> Condition {
  max_depth 1000  // Far more than anyone writes, and far less than the stack holds.

  if input.eat_keyword("not", name_characters) {
    return opposite_of(parse_term(edit input, edit names))
  }

  if input.eat_token("(") {
    inner = parse_either(edit input, edit names)
    if not input.eat_token(")") { fail expected("')'", input) }
    return inner
  }

  fact = names.add(parse_name("a fact", edit input))
  _ = names.values_of.get_or_insert(fact, Set())
  is_opposite = input.eat_token("!=")
  if not is_opposite and not input.eat_token("==") { return :ask(Question { fact }) }

  value = names.add(parse_value(edit input))
  names.values_of[fact].add(value)
  question = Question { fact, value }
  if is_opposite { opposite_of(:ask(question)) } else { :ask(question) }
}

fn parse_name(what: Str, edit input: scan.Scanner) -> Text {
  start = input
  word = input.eat_word(name_characters)
  if word is "" | "and" | "or" | "not" { fail expected(what, start) }
  if word.lower_ascii() is "true" | "false" { fail misleading(word) }
  word
}

fn parse_value(edit input: scan.Scanner) -> Text {
  word = parse_name("a value", edit input)
  if word.lower_ascii() is "on" | "off" { fail misleading(word) }
  word
}

// As a value like any other, `x == false` or `x == off` would mean that x is on.
fn misleading(word: Str) -> Mistake {
  Mistake { message: "in place of '{word}', write a fact by itself or after 'not'" }
}

// Names every fact that's on, beginning with those in `leading`.
pub fn describe(situation: Situation, names: Names, leading: Set<Name> = Set()) -> Text {
  var first = List<Text>(), rest = List<Text>()
  for fact, setting in situation.settings {
    name = names.text(fact)
    edit parts = if leading.has(fact) { first } else { rest }
    match setting {
      :off => {}
      :value(value) => parts.push("{name} is {names.text(value)}")
      // A typed context may have a fact that a change has since taken out of the files.
      :on if names.values_of.get(fact) is some(values) and not values.is_empty() =>
        parts.push("{name} has an unnamed value")
      :on => parts.push("{name} is on")
    }
  }

  if first.is_empty() and rest.is_empty() {
    "everything is off"
  } else {
    "{(first.sorted() + rest.sorted()).join(", ")}, and all else is off"
  }
}

// Returns a list such as "dailog, dialog == open".
pub fn list_terms(terms: [Question], names: Names) -> Text {
  terms
    .map(term => match term.value {
      some(value) => "{names.text(term.fact)} == {names.text(value)}"
      none => "{names.text(term.fact)}"
    })
    .join(", ")
}

// Returns a list such as "read_only, selection (image, table)".
pub fn list_facts(names: Names) -> Text {
  facts = names.values_of.map((fact, values) => {
    listed = values.map(value => "{names.text(value)}").sorted().join(", ")
    if values.is_empty() { "{names.text(fact)}" } else { "{names.text(fact)} ({listed})" }
  })

  facts.sorted().join(", ")
}
