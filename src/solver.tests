import ./condition_text
import ./conditions { Names }

fn is_possible(text: Str) -> Bool {
  var names = Names.new()
  can_be_true(condition_text.parse(text, edit names))
}

test "conditions that can be true" {
  expect is_possible(
    each(
      "a",
      "not a",
      "(a or b) and (not a or b) and (a or not b)",
      "dialog and dialog != find and dialog != print",
      "(mode == a or mode == b or mode == c) and mode != a and mode != b",
    )
  )
}

test "conditions that can't" {
  expect not is_possible(
    each(
      "a and not a",
      "(a or b) and (not a or b) and (a or not b) and (not a or not b)",
      "dialog == find and dialog == print",
      "dialog == find and not dialog",
      "(mode == a or mode == b) and mode != a and mode != b",
    )
  )
}

test "an example turns on only what it needs" {
  var names = Names.new()
  goal = condition_text.parse("(a or b) and (not a or c) and b", edit names)
  example = example_of(goal) else panic("no example")
  expect example.settings.count((_, setting) => setting != :off) == 1
}

test "unrelated choices aren't tried in every combination" {
  unrelated = List.filled_by(100, n => "(a{n} or b{n})").join(" and ")
  expect not is_possible(
    "{unrelated} and (x or y) and (not x or y) and (x or not y) and not (x and y)"
  )
}

test "one team's choice isn't made again for each of another's" {
  modes = List.filled_by(24, team => "(t{team} == edit or t{team} == view)")
  limits = List.filled_by(24, team => "not (read_only and t{team} == edit)")
  expect is_possible("read_only and {(modes + limits.reversed()).join(" and ")}")
}
