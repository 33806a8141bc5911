import ./conditions { Setting, Situation }

// The facts that are on are written as in "dialog selection=table".
fn is_true(text: Str, facts: Str) -> Bool {
  var names = Names.new(), situation = Situation {}
  condition = parse(text, edit names)
  for word in facts.words() {
    (fact, value) = word.cut('=')
    name = names.add(fact)
    situation.settings[name] = if value is some(it) { :value(names.add(it)) } else { :on }
  }

  condition.is_true_in(situation)
}

fn mistake_in(text: Str) -> Text {
  var names = Names.new()
  _ = parse(text, edit names) catch e { return e.message }
  ""
}

test "not binds tightest, then and, then or" {
  (a, b, c) = (each(false, true), each(false, true), each(false, true))
  facts = [(a, "a"), (b, "b"), (c, "c")].filter(it => it.0).map(it => it.1).join(" ")
  expect is_true("a or b and c", facts) == (a or (b and c))
  expect is_true("not a and b or c", facts) == (((not a) and b) or c)
  expect is_true("not(a or b)and not not c", facts) == (not (a or b) and c)
}

test "a fact with a value is on, and has no other value" {
  expect is_true("dialog and dialog == find and dialog != print", "dialog=find")
  expect is_true("dialog != find", each("", "dialog", "dialog=print"))
  expect not is_true("dialog == find", each("", "dialog", "dialog=print"))
}

test "a name may begin like a keyword" {
  expect is_true("notes and order.open", "notes order.open")
}

test "a mistake says what was expected" {
  expect mistake_in("") == "expected a fact at the end"
  expect mistake_in("a and or b") == "expected a fact before 'or b'"
  expect mistake_in("a && b") == "expected 'and' or 'or' before '&& b'"
  expect mistake_in("(a or b") == "expected ')' at the end"
  expect mistake_in("a ==") == "expected a value at the end"
  expect mistake_in("a == false") == "in place of 'false', write a fact by itself or after 'not'"
  expect mistake_in("(".repeat(5000)) == "the condition is nested too deeply"
}

test "any text is read or refused" (text: Text) { _ = mistake_in(text) }

test "a fact that's said to equal off isn't taken to be on" {
  expect mistake_in("wrap == off") == "in place of 'off', write a fact by itself or after 'not'"
}

test "no value reads like a fact that's just on or off" {
  var names = Names.new()
  :ask(question) = parse("wrap", edit names) else panic("it isn't a question")
  setting: Setting = each(:on, :off)
  said = describe(Situation { settings: Map.of_pairs([(question.fact, setting)]) }, names)

  for phrase in said.split(',') {
    word = phrase.words().last() else panic("the phrase is empty")
    for value in ["{word}", word.upper_ascii()] {
      expect mistake_in("wrap == {value}") != "" and mistake_in("wrap != {value}") != ""
    }

    expect is_true(word, word)  // It's still a good name for a fact.
  }
}
