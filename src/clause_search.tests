// The solver seldom hands over a goal that's small enough for the model, so these call the search.
import random
import ./condition_text
import ./conditions { Names, all_of }
import ./model { When }
import ./samples

fn can_satisfy(goal: Str, written_rules: [Text]) -> Bool {
  var names = Names.new()
  rules = Rules.new(all_of(written_rules.map(rule => condition_text.parse(rule, edit names))))
  var trial = Trial.new(rules)
  satisfy(condition_text.parse(goal, edit names), rules, edit trial)
}

test "a goal can be satisfied just if one of the model's situations satisfies it" (seed: u64) {
  var rng = random.new(seed)
  goal = samples.random_when(5, edit rng)
  rules: List<When> = List.filled_by(rng.below(4), _ => samples.random_when(3, edit rng))
  expect can_satisfy(goal.text(), rules.map(rule => rule.text()))
    == model.worlds_allowed_by([])
      .any(world => world.meets(goal) and rules.all(rule => world.meets(rule)))
}

test "guests can be seated just if there are seats enough" {
  (guests, seats) = (each(1..=6), each(1..=5))
  choices =
    List.filled_by(guests, guest => List.filled_by(seats, at => "g{guest} == s{at}").join(" or "))
  var rules = List<Text>()
  for at in 0..seats {
    for a in 0..guests {
      for b in 0..a { rules.push("not (g{a} == s{at} and g{b} == s{at})") }
    }
  }

  expect can_satisfy("({choices.join(") and (")})", rules) == (guests <= seats)
}
