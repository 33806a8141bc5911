import random
import ./condition_text
import ./conditions { Names }
import ./model { When }
import ./samples

// Tries the text both as a goal and as the rules.
fn is_possible(text: Str) -> Bool {
  var names = Names.new()
  condition = condition_text.parse(text, edit names)
  answer = can_be_true(condition)
  if Solver.new(condition).can_be_true(anywhere()) != answer { panic("the two ways disagree") }
  answer
}

test "conditions that can be true" {
  expect is_possible(
    each(
      "a",
      "not a",
      "(a or b) and (not a or b) and (a or not b)",
      "dialog and dialog != find and dialog != print",
      "(mode == a or mode == b or mode == c) and mode != a and mode != b",
    )
  )
}

test "conditions that can't" {
  expect not is_possible(
    each(
      "a and not a",
      "(a or b) and (not a or b) and (a or not b) and (not a or not b)",
      "dialog == find and dialog == print",
      "dialog == find and not dialog",
      "(mode == a or mode == b) and mode != a and mode != b",
    )
  )
}

test "an example turns on only what it needs" {
  var names = Names.new()
  goal = condition_text.parse("(a or b) and (not a or c) and b", edit names)
  example = Solver.new(anywhere()).example_of(goal) else panic("no example")
  expect example.settings.count((_, setting) => setting != :off) == 1
}

test "unrelated choices aren't tried in every combination" {
  unrelated = List.filled_by(100, n => "(a{n} or b{n})").join(" and ")
  expect not is_possible(
    "{unrelated} and (x or y) and (not x or y) and (x or not y) and not (x and y)"
  )
}

test "one team's choice isn't made again for each of another's" {
  modes = List.filled_by(24, team => "(t{team} == edit or t{team} == view)")
  limits = List.filled_by(24, team => "not (read_only and t{team} == edit)")
  expect is_possible("read_only and {(modes + limits.reversed()).join(" and ")}")
}

// The teams share `dialog`, and each has the other facts to itself.
fn for_team(team: Int, rule: When) -> Text {
  "({rule.text().replace("selection", "t{team}.selection").replace("notes", "t{team}.notes")})"
}

fn forty_teams_match_one(seed: u64) -> Bool {
  var rng = random.new(seed), teams = List.filled_by(40, team => team), written = List<Text>()

  // A rule gives a choice, and the next may take back one side of it.
  var rules = List<When>()
  for _ in 0..rng.between(1, 2) {
    sides = List.filled_by(3, _ => samples.random_when(1, edit rng))
    rules.extend([:either(sides[0], sides[1]), :opposite(:both(sides[0], sides[2]))])
  }

  for rule in rules {
    if rng.chance(0.5) { teams.reverse() } else { rng.shuffle(edit teams) }
    written.append(teams.map(team => for_team(team, rule)))
  }

  is_possible(written.join(" and "))
    == model.worlds_allowed_by([]).any(world => rules.all(rule => world.meets(rule)))
}

test "forty teams can keep their rules just if one can, in whatever order they come" (seed: u64) {
  expect forty_teams_match_one(seed)
}

test "teams that pull a shared fact both ways don't undo each other's work for ever" {
  expect forty_teams_match_one(11003012476438889021)
}
