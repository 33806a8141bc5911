// Finds a situation in which a condition is true under some rules, or shows that there's none.
//
// There are two searches, and either one's answer is exact. fact_search starts at once and is quick
// for most goals, so it goes first. It gives up on those that would be slow for it, and then
// clause_search, which takes longer to start and never gives up, goes on from where it got to.
import ./clause_search
import ./conditions { Condition, Name, Setting, Situation, all_of, anywhere, holds }
import ./fact_search
import ./rules { Rules, Trial, satisfies }

// The rules are solved once, and each search begins from there.
pub type Solver { pub readonly rules: Rules, start: Trial }
  claim @start.is_for(@rules)

pub fn Solver.new(whole: Condition) -> Solver {
  claim identical(result.rules.whole, whole)

  rules = Rules.new(whole)
  var start = Trial.new(rules)
  _ = satisfy(anywhere(), rules, edit start)
  Solver { rules, start }
}

pub fn Solver.can_be_true(self, goal: Condition) -> Bool {
  claim result == any situation: Situation { satisfies(goal, @rules, situation) }

  var trial = copy @start
  satisfy(goal, @rules, edit trial)
}

// The same, but the next search begins from what this one found. That's quicker for a run of goals
// that are alike, since the rules that they'd disturb are already satisfied.
pub fn Solver.move_to(edit self, goal: Condition) -> Bool {
  claim result == any situation: Situation { satisfies(goal, @rules, situation) }
  claim identical(@rules, old @rules)

  var trial = copy @start
  is_found = satisfy(goal, @rules, edit trial)
  if is_found { @start = trial }
  is_found
}

// Whether the goal can be true with no rules.
pub fn can_be_true(goal: Condition) -> Bool {
  claim result == any situation: Situation { holds(goal, situation) }

  Solver.new(anywhere()).can_be_true(goal)
}

pub fn Solver.example_of(self, goal: Condition) -> Situation? {
  claim if result is some(example) { satisfies(goal, @rules, example) }
  claim if result is none {
    every situation: Situation { not satisfies(goal, @rules, situation) }
  }

  var trial = copy @start
  if not satisfy(goal, @rules, edit trial) { return none }

  // A rule keeps most facts on, so the goal, which may have many contexts, is read last.
  simplified(trial.situation, all_of([@rules.whole, goal]))
}

// Changes the trial until the goal and the rules are true. Returns false if they can't be.
fn satisfy(goal: Condition, rules: Rules, edit trial: Trial) -> Bool {
  proved require trial.is_for(rules)
  claim trial.is_for(rules)
  claim if result { satisfies(goal, rules, trial.situation) }
  claim result or every situation: Situation { not satisfies(goal, rules, situation) }

  fact_search.satisfy(goal, rules, edit trial) catch _ {
    clause_search.satisfy(goal, rules, edit trial)
  }
}

// Turns facts off for as long as the goal stays true, so that a reader isn't misled by them.
fn simplified(take example: Situation, goal: Condition) -> Situation {
  claim if holds(goal, old example) { holds(goal, result) }

  loop {
    needless = example.settings.keys().first_where(
      fact => example.setting(fact) != :off
        and goal.is_true_in(with_setting(copy example, fact, :off))
    ) else return example
    example = with_setting(example, needless, :off)
  }
}

fn with_setting(take situation: Situation, fact: Name, setting: Setting) -> Situation {
  situation.settings[fact] = setting
  situation
}
