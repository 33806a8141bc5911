// Finds a situation in which a condition is true under some rules, or shows that there's none.
//
// The search only chooses facts that make the condition or a rule false. A dead end says which
// questions are to blame. If none is about the latest choice, its other settings are skipped.
// Without that, each unrelated binding on a crowded key would double the time. A choice that's
// skipped keeps its setting, and a dead end is remembered, so that neither is worked out again.
//
// That's quick for most goals. But a dead end that there was no room to remember could come up
// again in every combination, so then the goal goes to clause_search, which takes longer to start.
import ./clause_search
import ./conditions { Condition, Name, Question, Setting, Situation, all_of, anywhere, holds }
import ./rules { Rules, Trial, satisfies }

// The rules are solved once, and each search begins from there.
pub type Solver { pub readonly rules: Rules, start: Trial }
  claim @start.is_for(@rules)

pub fn Solver.new(whole: Condition) -> Solver {
  claim identical(result.rules.whole, whole)

  rules = Rules.new(whole)
  var start = Trial.new(rules)
  _ = satisfy(anywhere(), rules, edit start)
  Solver { rules, start }
}

pub fn Solver.can_be_true(self, goal: Condition) -> Bool {
  claim result == any situation: Situation { satisfies(goal, @rules, situation) }

  var trial = copy @start
  satisfy(goal, @rules, edit trial)
}

// The same, but the next search begins from what this one found. That's quicker for a run of goals
// that are alike, since the rules that they'd disturb are already satisfied.
pub fn Solver.move_to(edit self, goal: Condition) -> Bool {
  claim result == any situation: Situation { satisfies(goal, @rules, situation) }
  claim identical(@rules, old @rules)

  var trial = copy @start
  is_found = satisfy(goal, @rules, edit trial)
  if is_found { @start = trial }
  is_found
}

// Whether the goal can be true with no rules.
pub fn can_be_true(goal: Condition) -> Bool {
  claim result == any situation: Situation { holds(goal, situation) }

  Solver.new(anywhere()).can_be_true(goal)
}

pub fn Solver.example_of(self, goal: Condition) -> Situation? {
  claim if result is some(example) { satisfies(goal, @rules, example) }
  claim if result is none {
    every situation: Situation { not satisfies(goal, @rules, situation) }
  }

  var trial = copy @start
  if not satisfy(goal, @rules, edit trial) { return none }

  // A rule keeps most facts on, so the goal, which may have many contexts, is read last.
  simplified(trial.situation, all_of([@rules.whole, goal]))
}

// Changes the trial until the goal and the rules are true. Returns false if they can't be.
fn satisfy(goal: Condition, rules: Rules, edit trial: Trial) -> Bool {
  proved require trial.is_for(rules)
  claim trial.is_for(rules)
  claim if result { satisfies(goal, rules, trial.situation) }
  claim result or every situation: Situation { not satisfies(goal, rules, situation) }

  var lessons = List<Lesson>()
  match search(goal, rules, edit trial, edit lessons, fixed: []) {
    :found => true
    :dead_end(_, _) => false
    :too_wide => clause_search.satisfy(goal, rules, edit trial)
  }
}

// Turns facts off for as long as the goal stays true, so that a reader isn't misled by them.
fn simplified(take example: Situation, goal: Condition) -> Situation {
  claim if holds(goal, old example) { holds(goal, result) }

  loop {
    needless = example.settings.keys().first_where(
      fact => example.setting(fact) != :off
        and goal.is_true_in(with_setting(copy example, fact, :off))
    ) else return example
    example = with_setting(example, needless, :off)
  }
}

type Outcome = found | dead_end(List<Question>, is_forgotten: Bool) | too_wide

spec fn answer_alike(a: Situation, b: Situation, questions: [Question]) -> Bool {
  every question in questions { a.answers_yes(question) == b.answers_yes(question) }
}

// The goal isn't satisfied wherever the blamed questions have the answers that they have in
// `chosen`.
spec fn rules_out(goal: Condition, rules: Rules, chosen: Situation, blamed: [Question]) -> Bool {
  every other: Situation {
    if answer_alike(chosen, other, blamed) { not satisfies(goal, rules, other) }
  }
}

// A dead end: the questions that were to blame, and those of them whose answer was yes.
data Lesson { blamed: List<Question>, affirmed: List<Question> }

fn Lesson.applies_to(self, situation: Situation) -> Bool {
  @blamed.all(question => situation.answers_yes(question) == @affirmed.has(question))
}

fn Lesson.is_about(self, facts: [Name]) -> Bool {
  @blamed.all(question => facts.has(question.fact))
}

spec fn are_sound(lessons: [Lesson], goal: Condition, rules: Rules) -> Bool {
  every lesson in lessons {
    every situation: Situation {
      if lesson.applies_to(situation) { not satisfies(goal, rules, situation) }
    }
  }
}

// A longer lesson seldom applies again, and all of them are read at every step.
const max_lesson_size = 6
const max_lessons = 100

// Returns false if there's no room for it.
fn remember(blamed: [Question], situation: Situation, edit lessons: List<Lesson>) -> Bool {
  claim every lesson in lessons {
    (old lessons).has(lesson) or every other: Situation {
      if lesson.applies_to(other) { answer_alike(situation, other, blamed) }
    }
  }

  if lessons.size == max_lessons { return false }
  var questions = List<Question>()
  for at, question in blamed {
    invariant every each: Question { questions.has(each) == blamed[..at].has(each) }

    questions.push_unique(question)
    if questions.size > max_lesson_size { return false }
  }

  affirmed = questions.filter(question => situation.answers_yes(question))
  lessons.push_unique(Lesson { blamed: questions, affirmed })
  true
}

// Returns questions whose answers in this situation are enough to decide the condition.
fn deciding_questions(condition: Condition, situation: Situation) -> List<Question> {
  claim every other: Situation {
    if answer_alike(situation, other, result) {
      holds(condition, other) == holds(condition, situation)
    }
  }

  match condition {
    :ask(question) => [question]
    :opposite(inner) => deciding_questions(inner, situation)
    :all(parts) => deciding_parts(parts, situation, decisive: false)
    :either(parts) => deciding_parts(parts, situation, decisive: true)
  }
}

// One part with the decisive answer settles the whole. If there's none, it takes all of them.
fn deciding_parts(parts: [Condition], situation: Situation, decisive: Bool) -> List<Question> {
  claim every other: Situation {
    if answer_alike(situation, other, result) {
      (any part in parts { holds(part, other) == decisive })
        == (any part in parts { holds(part, situation) == decisive })
    }
  }

  if parts.first_where(part => part.is_true_in(situation) == decisive) is some(part) {
    return deciding_questions(part, situation)
  }

  var questions = List<Question>()
  for part in parts { questions.append(deciding_questions(part, situation)) }

  questions
}

fn with_setting(take situation: Situation, fact: Name, setting: Setting) -> Situation {
  situation.settings[fact] = setting
  situation
}

// Each step reads a false condition again, so going through a wider one is slow even with no dead
// end.
const max_width = 100

// Changes the trial until the goal and the rules are true, and leaves the fixed facts as they are.
fn search(
  goal: Condition,
  rules: Rules,
  edit trial: Trial,
  edit lessons: List<Lesson>,
  fixed: [Name],
) -> Outcome {
  proved require trial.is_for(rules) and are_sound(lessons, goal, rules)
  claim trial.is_for(rules) and are_sound(lessons, goal, rules)
  claim every fact in fixed {
    trial.situation.setting(fact) == (old trial).situation.setting(fact)
  }

  claim if result is :found { satisfies(goal, rules, trial.situation) }
  claim if result is :dead_end(blamed, _) {
    rules_out(goal, rules, (old trial).situation, blamed)
      and every question in blamed { fixed.has(question.fact) }
  }

  if lessons.first_where(it => it.applies_to(trial.situation) and it.is_about(fixed))
      is some(lesson) {
    return :dead_end(lesson.blamed, is_forgotten: false)
  }

  // The rules come last, so that the search begins with the facts that were asked about.
  deciding = if goal.is_true_in(trial.situation) {
    broken = trial.broken_rule(rules) else return :found
    deciding_questions(broken, trial.situation)
  } else {
    deciding_questions(goal, trial.situation)
  }

  at = deciding.find_where(question => not fixed.has(question.fact))
    else return :dead_end(deciding, is_forgotten: false)
  if at > max_width { return :too_wide }
  open = deciding[at]
  fact = open.fact

  // This answer is part of why the goal is false, so a setting that changes it is tried first. A
  // value that no dead end asks about would fail just as `on` did, so it needn't be tried.
  var settings: List<Setting> = if trial.situation.answers_yes(open) {
    [:off, :on]
  } else if open.value is some(value) {
    [:value(value), :off, :on]
  } else {
    [:on, :off]
  }

  spec chosen = trial.situation
  var blamed = List<Question>(), tried: Size = 0
  while tried < settings.size {
    invariant tried <= settings.size and settings.has(:off) and settings.has(:on)
    invariant every question in blamed { fixed.has(question.fact) }
    invariant every kept in fixed { trial.situation.setting(kept) == chosen.setting(kept) }

    // No setting that has been tried can work while the blamed questions keep their answers.
    invariant every other: Situation {
      if answer_alike(chosen, other, blamed) and is_covered(other.setting(fact), settings, tried) {
        not satisfies(goal, rules, other)
      }
    }

    trial.set(fact, settings[tried], rules)
    spec attempt = trial.situation
    outcome = search(goal, rules, edit trial, edit lessons, fixed + [fact])
    :dead_end(questions, is_forgotten) = outcome else return outcome
    if questions.all(question => question.fact != fact) {
      prove rules_out(goal, rules, trial.situation, questions)
      _ = remember(questions, trial.situation, edit lessons)
      return outcome
    }

    spec earlier_settings = settings
    learn_from(questions, fact, edit blamed, edit settings)
    prove every other: Situation {
      if answer_alike(chosen, other, blamed)
          and is_covered(other.setting(fact), settings, tried + 1) {
        not satisfies(goal, rules, other)
      }
    } by {
      prove is_covered(other.setting(fact), earlier_settings, tried)
        or answer_alike(attempt, other, questions)
    }

    tried += 1
    if is_forgotten and tried < settings.size { return :too_wide }
  }

  is_remembered = remember(blamed, trial.situation, edit lessons)
  :dead_end(blamed, is_forgotten: not is_remembered)
}

// Whether the first `tried` settings account for this one. `on` stands for all that aren't listed.
spec fn is_covered(setting: Setting, settings: [Setting], tried: Int) -> Bool {
  any at in 0..settings.size {
    at < tried and (settings[at] == setting or (settings[at] == :on and not settings.has(setting)))
  }
}

// Sorts a dead end's questions into values to try for this fact, and blame for earlier choices.
fn learn_from(
  questions: [Question],
  fact: Name,
  edit blamed: List<Question>,
  edit settings: List<Setting>,
) {
  claim (old blamed).is_prefix_of(blamed) and (old settings).is_prefix_of(settings)
  claim every question in blamed {
    (old blamed).has(question) or (questions.has(question) and question.fact != fact)
  }

  claim every question in questions {
    if question.fact != fact {
      blamed.has(question)
    } else if question.value is some(value) {
      settings.has(:value(value))
    }
  }

  for question in questions {
    if question.fact != fact {
      blamed.push_unique(question)
    } else if question.value is some(value) {
      settings.push_unique(:value(value))
    }
  }
}
