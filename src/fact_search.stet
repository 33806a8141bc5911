// The search that settles a goal a fact at a time. The solver tries it before clause_search.
//
// It only chooses facts that make the goal or a rule false. A dead end says which questions are to
// blame. If none is about the latest choice, its other settings are skipped. Without that, each
// unrelated binding on a crowded key would double the time. A choice that's skipped keeps its
// setting, and a dead end is remembered, so that neither is worked out again.
import ./conditions { Condition, Name, Question, Setting, Situation, holds }
import ./dead_ends { Memory, answer_alike, rules_out }
import ./rules { Rules, Trial, satisfies }

// Why this search would be slow for a goal.
pub type GaveUp =
  // Each step reads a false condition again, so a very wide one is slow even with no dead end.
  | too_wide
  // A dead end that there was no room to remember could come up again in every combination.
  | would_repeat_work

// This is how many of a false condition's questions may come before the first that's still open.
const max_width = 100

// Changes the trial until the goal and the rules are true. Returns false if they can't be.
pub fn satisfy(goal: Condition, rules: Rules, edit trial: Trial) -> Bool {
  proved require trial.is_for(rules)
  claim trial.is_for(rules)
  claim if succeeds and result { satisfies(goal, rules, trial.situation) }
  claim if succeeds and not result {
    every situation: Situation { not satisfies(goal, rules, situation) }
  }

  var memory = Memory.new()
  search(goal, rules, edit trial, edit memory, fixed: []) is none
}

// It's costly if it took choices to find and isn't remembered, so that finding it again would too.
data DeadEnd { blamed: List<Question>, is_costly: Bool = false }

// The blamed questions are about fixed facts, and their answers are enough to rule the goal out.
spec fn explains(
  blamed: [Question],
  goal: Condition,
  rules: Rules,
  situation: Situation,
  fixed: [Name],
) -> Bool {
  rules_out(goal, rules, situation, blamed)
    and every question in blamed { fixed.has(question.fact) }
}

// Changes the trial until the goal and the rules are true, and leaves the fixed facts as they are.
// Returns a dead end if that can't be done.
fn search(
  goal: Condition,
  rules: Rules,
  edit trial: Trial,
  edit memory: Memory,
  fixed: [Name],
) -> DeadEnd? {
  proved require trial.is_for(rules) and memory.is_sound(goal, rules)
  claim trial.is_for(rules) and memory.is_sound(goal, rules)
  claim every fact in fixed {
    trial.situation.setting(fact) == (old trial).situation.setting(fact)
  }

  claim if succeeds {
    match result {
      none => satisfies(goal, rules, trial.situation)
      some(dead_end) => explains(dead_end.blamed, goal, rules, (old trial).situation, fixed)
    }
  }

  open = match next_step(goal, rules, edit trial, memory, fixed) {
    :finish => return none
    :turn_back(blamed) => return DeadEnd { blamed }
    :choose(question) => question
  }

  fact = open.fact
  spec chosen = trial.situation
  var settings = settings_to_try(open, trial.situation), blamed = List<Question>(), tried: Size = 0
  while tried < settings.size {
    invariant tried <= settings.size and settings.has(:off) and settings.has(:on)
    invariant every question in blamed { fixed.has(question.fact) }
    invariant every kept in fixed { trial.situation.setting(kept) == chosen.setting(kept) }

    // No setting that has been tried can work while the blamed questions keep their answers.
    invariant every other: Situation {
      if answer_alike(chosen, other, blamed) and is_covered(other.setting(fact), settings, tried) {
        not satisfies(goal, rules, other)
      }
    }

    trial.set(fact, settings[tried], rules)
    spec attempt = trial.situation
    dead_end = try search(goal, rules, edit trial, edit memory, fixed + [fact])
    if dead_end.blamed.all(question => question.fact != fact) {
      prove rules_out(goal, rules, trial.situation, dead_end.blamed)
      _ = memory.remember(dead_end.blamed, trial.situation)
      return dead_end
    }

    spec earlier_settings = settings
    sort_blame(dead_end.blamed, fact, edit blamed, edit settings)
    prove every other: Situation {
      if answer_alike(chosen, other, blamed)
          and is_covered(other.setting(fact), settings, tried + 1) {
        not satisfies(goal, rules, other)
      }
    } by {
      prove is_covered(other.setting(fact), earlier_settings, tried)
        or answer_alike(attempt, other, dead_end.blamed)
    }

    tried += 1
    if dead_end.is_costly and tried < settings.size { fail GaveUp.would_repeat_work }
  }

  is_remembered = memory.remember(blamed, trial.situation)
  DeadEnd { blamed, is_costly: not is_remembered }
}

type Step = finish | turn_back(blamed: List<Question>) | choose(Question)

// Looks for a fact that makes the goal or a rule false, and isn't fixed yet.
fn next_step(
  goal: Condition,
  rules: Rules,
  edit trial: Trial,
  memory: Memory,
  fixed: [Name],
) -> Step {
  proved require trial.is_for(rules) and memory.is_sound(goal, rules)
  claim trial.is_for(rules) and identical(trial.situation, (old trial).situation)
  claim if succeeds {
    match result {
      :finish => satisfies(goal, rules, trial.situation)
      :turn_back(blamed) => explains(blamed, goal, rules, trial.situation, fixed)
      :choose(question) => not fixed.has(question.fact)
    }
  }

  if memory.recall(trial.situation, fixed) is some(blamed) { return :turn_back(blamed) }

  // The rules come last, so that the search begins with the facts that were asked about.
  deciding = if goal.is_true_in(trial.situation) {
    broken = trial.broken_rule(rules) else return :finish
    deciding_questions(broken, trial.situation)
  } else {
    deciding_questions(goal, trial.situation)
  }

  at = deciding.find_where(question => not fixed.has(question.fact))
    else return :turn_back(deciding)
  if at > max_width { fail GaveUp.too_wide }
  :choose(deciding[at])
}

// This answer is part of why the goal is false, so a setting that changes it is tried first. A
// value that no dead end asks about would fail just as `on` did, so it needn't be tried.
fn settings_to_try(open: Question, situation: Situation) -> List<Setting> {
  if situation.answers_yes(open) {
    [:off, :on]
  } else if open.value is some(value) {
    [:value(value), :off, :on]
  } else {
    [:on, :off]
  }
}

// Whether the first `tried` settings account for this one. `on` stands for all that aren't listed.
spec fn is_covered(setting: Setting, settings: [Setting], tried: Int) -> Bool {
  any at in 0..settings.size {
    at < tried and (settings[at] == setting or (settings[at] == :on and not settings.has(setting)))
  }
}

// Sorts a dead end's questions into values to try for this fact, and blame for earlier choices.
fn sort_blame(
  questions: [Question],
  fact: Name,
  edit blamed: List<Question>,
  edit settings: List<Setting>,
) {
  claim (old blamed).is_prefix_of(blamed) and (old settings).is_prefix_of(settings)
  claim every question in blamed {
    (old blamed).has(question) or (questions.has(question) and question.fact != fact)
  }

  claim every question in questions {
    if question.fact != fact {
      blamed.has(question)
    } else if question.value is some(value) {
      settings.has(:value(value))
    }
  }

  for question in questions {
    if question.fact != fact {
      blamed.push_unique(question)
    } else if question.value is some(value) {
      settings.push_unique(:value(value))
    }
  }
}

// Returns questions whose answers in this situation are enough to decide the condition.
fn deciding_questions(condition: Condition, situation: Situation) -> List<Question> {
  claim every other: Situation {
    if answer_alike(situation, other, result) {
      holds(condition, other) == holds(condition, situation)
    }
  }

  match condition {
    :ask(question) => [question]
    :opposite(inner) => deciding_questions(inner, situation)
    :all(parts) => deciding_parts(parts, situation, decisive: false)
    :either(parts) => deciding_parts(parts, situation, decisive: true)
  }
}

// One part with the decisive answer settles the whole. If there's none, it takes all of them.
fn deciding_parts(parts: [Condition], situation: Situation, decisive: Bool) -> List<Question> {
  claim every other: Situation {
    if answer_alike(situation, other, result) {
      (any part in parts { holds(part, other) == decisive })
        == (any part in parts { holds(part, situation) == decisive })
    }
  }

  if parts.first_where(part => part.is_true_in(situation) == decisive) is some(part) {
    return deciding_questions(part, situation)
  }

  var questions = List<Question>()
  for part in parts { questions.append(deciding_questions(part, situation)) }

  questions
}
