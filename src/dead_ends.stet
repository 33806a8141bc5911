// The dead ends that fact_search has come to, so that it needn't work one out again.
import ./conditions { Condition, Name, Question, Situation }
import ./rules { Rules, satisfies }

pub spec fn answer_alike(a: Situation, b: Situation, questions: [Question]) -> Bool {
  every question in questions { a.answers_yes(question) == b.answers_yes(question) }
}

// The goal isn't satisfied wherever the blamed questions have the answers that they have in
// `chosen`.
pub spec fn rules_out(
  goal: Condition,
  rules: Rules,
  chosen: Situation,
  blamed: [Question],
) -> Bool {
  every other: Situation {
    if answer_alike(chosen, other, blamed) { not satisfies(goal, rules, other) }
  }
}

// The questions that were to blame for a dead end, and those of them whose answer was yes.
data Remembered { blamed: List<Question>, affirmed: List<Question> }

fn Remembered.applies_to(self, situation: Situation) -> Bool {
  @blamed.all(question => situation.answers_yes(question) == @affirmed.has(question))
}

fn Remembered.is_about(self, facts: [Name]) -> Bool {
  @blamed.all(question => facts.has(question.fact))
}

pub type Memory { dead_ends: List<Remembered> = [] }

pub spec fn Memory.is_sound(self, goal: Condition, rules: Rules) -> Bool {
  every known in @dead_ends {
    every situation: Situation {
      if known.applies_to(situation) { not satisfies(goal, rules, situation) }
    }
  }
}

pub fn Memory.new() -> Memory { Memory {} }

// Returns what's to blame, if these facts' settings have already led to a dead end.
pub fn Memory.recall(self, situation: Situation, fixed: [Name]) -> List<Question>? {
  @dead_ends.first_where(known => known.applies_to(situation) and known.is_about(fixed))?.blamed
}

// A dead end with more to blame seldom comes up again, and all of them are read at every step.
const max_blamed = 6
const max_dead_ends = 100

// Returns false if there's no room for it.
pub fn Memory.remember(edit self, blamed: [Question], situation: Situation) -> Bool {
  claim every known in @dead_ends {
    (old @dead_ends).has(known) or every other: Situation {
      if known.applies_to(other) { answer_alike(situation, other, blamed) }
    }
  }

  if @dead_ends.size == max_dead_ends { return false }
  var questions = List<Question>()
  for at, question in blamed {
    invariant every each: Question { questions.has(each) == blamed[..at].has(each) }

    questions.push_unique(question)
    if questions.size > max_blamed { return false }
  }

  affirmed = questions.filter(question => situation.answers_yes(question))
  @dead_ends.push_unique(Remembered { blamed: questions, affirmed })
  true
}
