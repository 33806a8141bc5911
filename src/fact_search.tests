import ./condition_text
import ./conditions { Names, anywhere }

fn can_satisfy(goal: Str) -> Bool {
  var names = Names.new()
  rules = Rules.new(anywhere())
  var trial = Trial.new(rules)
  satisfy(condition_text.parse(goal, edit names), rules, edit trial)
}

test "it settles an ordinary goal by itself" {
  expect can_satisfy("(a or b) and not a") and not can_satisfy("(a or b) and not a and not b")
}

test "it gives up on going through a very wide condition" {
  wide = List.filled_by(200, n => "a{n}").join(" or ")
  expect can_satisfy("({wide}) and not ({wide})") fails GaveUp.too_wide
}

test "it gives up rather than work out a long dead end again" {
  pairs = List.filled_by(40, n => "(a{n} and b{n})").join(" or ")
  expect can_satisfy("({pairs}) and not ({pairs})") fails GaveUp.would_repeat_work
}
