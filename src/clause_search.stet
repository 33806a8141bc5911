// The search for a goal that fact_search gives up on, such as an `or` of 40 `and`s.
//
// It chooses an atom, draws every consequence, and turns each dead end into a new clause. That's
// known as conflict-driven clause learning. The choices and the consequences need no proof, since a
// situation is read against the goal and the rules, and a new clause follows from any two others.
import ./clauses { Clauses, Literal, is_satisfied }
import ./conditions { Condition, Question, Setting, Situation }
import ./rules { Rules, Trial, satisfies }

// Changes the trial until the goal and the rules are true. Returns false if they can't be.
pub fn satisfy(goal: Condition, rules: Rules, edit trial: Trial) -> Bool {
  proved require trial.is_for(rules)
  claim trial.is_for(rules)
  claim if result { satisfies(goal, rules, trial.situation) }
  claim result or every situation: Situation { not satisfies(goal, rules, situation) }

  var clauses = Clauses.new(), rounds = 0
  loop {
    invariant allows_every_solution(clauses, goal, rules)

    if rounds == 0 or not goal.is_true_in(trial.situation) {
      clauses.add_condition(goal)
    } else {
      broken = trial.broken_rule(rules) else return true
      clauses.add_condition(if rounds <= max_single_rules { broken } else { rules.whole })
    }

    answers = answers_for(edit clauses, near: trial.situation) else return false
    for at, atom in clauses.atoms {
      if atom is :ask(question) and trial.situation.answers_yes(question) != answers[at] {
        trial.set(question.fact, setting_for(question, answers[at]), rules)
      }
    }

    rounds += 1
  }
}

// Most rules have nothing to do with the goal, so one is added only once it's been broken. But each
// takes a round, and a long chain of them would take too many.
const max_single_rules = 3

spec fn allows_every_solution(clauses: Clauses, goal: Condition, rules: Rules) -> Bool {
  every situation: Situation {
    if satisfies(goal, rules, situation) { clauses.allow(situation) }
  }
}

fn setting_for(question: Question, answer: Bool) -> Setting {
  match (question.value, answer) {
    (some(value), true) => :value(value)
    (none, false) => :off
    else => :on
  }
}

// Returns answers to the atoms' questions that satisfy every clause, or none if there are none.
fn answers_for(edit clauses: Clauses, near: Situation) -> List<Bool>? {
  claim every situation: Situation {
    if (old clauses).allow(situation) { clauses.allow(situation) and result is not none }
  }

  var trail = Trail.new(clauses, near)
  loop {
    if trail.draw_consequences(clauses) is some(broken) {
      learned = clause_learned_from(broken, clauses, edit trail)
      if learned.is_empty() { return none }
      trail.go_back_for(learned, clauses.all.size)
      clauses.add(learned)
    } else if not trail.choose() {
      return trail.answers
    }
  }
}

// Replaces each consequence in a broken clause by its causes, from the latest, until just one of
// its literals is left since the last choice. If no choice is to blame, none is left at all.
fn clause_learned_from(broken: Size, clauses: Clauses, edit trail: Trail) -> List<Literal> {
  claim every situation: Situation {
    if clauses.allow(situation) {
      any literal in result { is_satisfied(literal, clauses.atoms, situation) }
    }
  }

  var learned = Set.of(clauses.all[broken])
  while not learned.is_empty() {
    depth = trail.depth
    if depth > 0 and learned.count(literal => trail.depths[literal.atom] == depth) == 1 { break }
    (latest, cause) = trail.undo()
    if not learned.has(latest.opposite()) { continue }

    reason = clauses.all[cause else panic("a choice is the first step of its depth")]
    learned.swap_remove(latest.opposite())
    learned.extend(reason.filter(literal => literal != latest))
  }

  learned.keys()
}

// The literals that are taken to be true. The lists by atom or literal outlast an undo.
type Trail {
  steps: List<(Literal, Size?)> = [],  // Each has the clause that forced it, or none for a choice.
  depth: Size = 0,                     // This is the number of choices.
  is_taken: List<Bool>,
  answers: List<Bool>,
  depths: List<Size>,
  undecided: List<Size>,  // This has every question that isn't taken. The last is chosen first.
  unread: List<Size> = [],  // These clauses may have a consequence.
  clauses_with: List<[List<Size>; 2]>,  // These are by atom, and then by answer.
}

fn Trail.new(clauses: Clauses, near: Situation) -> Trail {
  count = clauses.atoms.size
  var trail = Trail {
    is_taken: List.filled(count, false),
    answers: clauses.atoms.map(atom => atom is :ask(question) and near.answers_yes(question)),
    depths: List.filled(count, Size(0)),
    undecided: List
      .filled_by(count, atom => Size(atom))
      .filter(atom => clauses.atoms[atom] is :ask(_))
      .reversed(),
    clauses_with: List.filled_by(count, _ => [List<Size>(), List<Size>()]),
  }

  for at, clause in clauses.all { trail.follow(clause, at) }
  trail
}

fn Trail.follow(edit self, clause: [Literal], at: Size) {
  for literal in clause { @clauses_with[literal.atom][Int(literal.is_true)].push(at) }
  @unread.push(at)
}

fn Trail.step(edit self, literal: Literal, cause: Size?) {
  if cause is none { @depth += 1 }
  @steps.push((literal, cause))
  @is_taken[literal.atom] = true
  @answers[literal.atom] = literal.is_true
  @depths[literal.atom] = @depth
  @unread.extend(@clauses_with[literal.atom][Int(not literal.is_true)])
}

fn Trail.undo(edit self) -> (Literal, Size?) {
  (literal, cause) = @steps.pop() else panic("there's no step to undo")
  if cause is none { @depth -= 1 }
  @is_taken[literal.atom] = false
  @undecided.push(literal.atom)
  (literal, cause)
}

// Gives an atom the answer that it last had. Returns false if they're all taken.
fn Trail.choose(edit self) -> Bool {
  while @undecided.pop() is some(atom) {
    if @is_taken[atom] { continue }
    @step(Literal { atom, is_true: @answers[atom] }, none)
    return true
  }

  false
}

fn Trail.may_be_true(self, literal: Literal) -> Bool {
  not @is_taken[literal.atom] or @answers[literal.atom] == literal.is_true
}

// Takes each literal that's the last hope of a clause. Returns a clause that has no hope left.
fn Trail.draw_consequences(edit self, clauses: Clauses) -> Size? {
  while @unread.pop() is some(at) {
    clause = clauses.all[at]
    first = clause.find_where(literal => @may_be_true(literal)) else return at
    if not @is_taken[clause[first].atom] and not clause[first + 1..].any(it => @may_be_true(it)) {
      @step(clause[first], at)
    }
  }

  none
}

// Goes back to the first depth at which the learned clause has a consequence. Its atoms are chosen
// next, which keeps the search on the part of the goal that's in trouble.
fn Trail.go_back_for(edit self, learned: [Literal], at: Size) {
  depth = learned.map(literal => @depths[literal.atom]).filter(it => it < @depth).max() else 0
  while @depth > depth { _ = @undo() }
  @undecided.extend(learned.map(literal => literal.atom))
  @unread.clear()
  @follow(learned, at)
}
