import random
import ./condition_text
import ./conditions { Names }
import ./model { When }
import ./samples

// Tries the text both as a goal and as the rules.
fn is_possible(text: Str) -> Bool {
  var names = Names.new()
  condition = condition_text.parse(text, edit names)
  answer = can_be_true(condition)
  if Solver.new(condition).can_be_true(anywhere()) != answer { panic("the two ways disagree") }
  answer
}

test "conditions that can be true" {
  expect is_possible(
    each(
      "a",
      "not a",
      "(a or b) and (not a or b) and (a or not b)",
      "dialog and dialog != find and dialog != print",
      "(mode == a or mode == b or mode == c) and mode != a and mode != b",
    )
  )
}

test "conditions that can't" {
  expect not is_possible(
    each(
      "a and not a",
      "(a or b) and (not a or b) and (a or not b) and (not a or not b)",
      "dialog == find and dialog == print",
      "dialog == find and not dialog",
      "(mode == a or mode == b) and mode != a and mode != b",
    )
  )
}

test "an example turns on only what it needs" {
  var names = Names.new()
  goal = condition_text.parse("(a or b) and (not a or c) and b", edit names)
  example = Solver.new(anywhere()).example_of(goal) else panic("no example")
  expect example.settings.count((_, setting) => setting != :off) == 1
}

test "unrelated choices aren't tried in every combination" {
  unrelated = List.filled_by(100, n => "(a{n} or b{n})").join(" and ")
  expect not is_possible(
    "{unrelated} and (x or y) and (not x or y) and (x or not y) and not (x and y)"
  )
}

test "one team's choice isn't made again for each of another's" {
  modes = List.filled_by(24, team => "(t{team} == edit or t{team} == view)")
  limits = List.filled_by(24, team => "not (read_only and t{team} == edit)")
  expect is_possible("read_only and {(modes + limits.reversed()).join(" and ")}")
}

// The teams share `dialog`, and each has the other facts to itself.
fn for_team(team: Int, rule: When) -> Text {
  "({rule.text().replace("selection", "t{team}.selection").replace("notes", "t{team}.notes")})"
}

fn forty_teams_match_one(seed: u64) -> Bool {
  var rng = random.new(seed), teams = List.filled_by(40, team => team), written = List<Text>()

  // A rule gives a choice, and the next may take back one side of it.
  var rules = List<When>()
  for _ in 0..rng.between(1, 2) {
    sides = List.filled_by(3, _ => samples.random_when(1, edit rng))
    rules.extend([:either(sides[0], sides[1]), :opposite(:both(sides[0], sides[2]))])
  }

  for rule in rules {
    if rng.chance(0.5) { teams.reverse() } else { rng.shuffle(edit teams) }
    written.append(teams.map(team => for_team(team, rule)))
  }

  is_possible(written.join(" and "))
    == model.worlds_allowed_by([]).any(world => rules.all(rule => world.meets(rule)))
}

test "forty teams can keep their rules just if one can, in whatever order they come" (seed: u64) {
  expect forty_teams_match_one(seed)
}

test "teams that pull a shared fact both ways don't undo each other's work for ever" {
  expect forty_teams_match_one(11003012476438889021)
}

// Returns two wordings of a condition with a part for each team. No fact is in it twice, so it can
// be true and it can be false.
fn wide_condition(teams: [Int], edit rng: random.Rng) -> (Text, Text) {
  var parts = List<(Text, Text)>()
  if teams is [team] {
    for fact in ["focus", "dirty", "mode == edit"].first_items(rng.between(2, 3)) {
      parts.push(("t{team}.{fact}", "t{team}.{fact}"))
    }
  } else {
    size = if rng.chance(0.5) { 1 } else { rng.between(1, teams.size - 1) }
    for group in teams.chunks(size) { parts.append([wide_condition(group, edit rng)]) }
  }

  joined(parts, edit rng)
}

// The second wording has the parts in another order, and is turned inside out by De Morgan's law.
fn joined(take parts: List<(Text, Text)>, edit rng: random.Rng) -> (Text, Text) {
  (word, dual) = if rng.chance(0.5) { ("and", "or") } else { ("or", "and") }
  first = parts.map(part => "({part.0})").join(" {word} ")
  rng.shuffle(edit parts)
  (first, "not ({parts.map(part => "not ({part.1})").join(" {dual} ")})")
}

test "two wordings of a condition of forty parts are found to agree, whatever its shape" (
  seed: u64,
) {
  var rng = random.new(seed), names = Names.new()
  teams = List.filled_by(40, team => team)
  (first, second) = wide_condition(teams, edit rng)
  choices = teams.map(team => "(t{team}.focus or t{team}.hidden)").join(" and ")
  (is_first_true, is_second_true) = (rng.chance(0.5), rng.chance(0.5))
  var wanted = [
    choices,
    "{if is_first_true { "" } else { "not " }}({first})",
    "{if is_second_true { "" } else { "not " }}({second})",
  ].map(text => condition_text.parse(text, edit names))

  // Any of them may be rules.
  rng.shuffle(edit wanted)
  rules = wanted.split_off(rng.between(0, 3))
  expect Solver.new(all_of(rules)).can_be_true(all_of(wanted)) == (is_first_true == is_second_true)
}
