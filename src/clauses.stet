// Conditions as clauses. Each fact, comparison, `and` and `or` in them is an atom, so a clause can
// speak of a whole part of a condition, whichever of its facts makes that true or false.
import ./conditions { Condition, Name, Question, Situation, any_of, holds }

// `atom` is a position in the clauses' atoms.
pub data Literal { atom: Size, is_true: Bool }

pub fn Literal.opposite(self) -> Literal { Literal { atom: @atom, is_true: not @is_true } }

// A clause is satisfied if any of its literals is.
pub type Clauses {
  pub readonly atoms: List<Condition> = [],  // A fact comes before its comparisons.
  pub readonly all: List<List<Literal>> = [],
  by_question: Map<Question, Size> = Map(),
  // This atom says that a fact has a value that's been asked about.
  by_values: Map<Name, Size> = Map(),
}
  claim every question, atom in @by_question {
    @atoms.get(atom) is some(:ask(it)) and it == question
  }
  claim every fact, atom in @by_values {
    atom < @atoms.size and every situation: Situation {
      if holds(@atoms[atom], situation) {
        situation.setting(fact) is :value(value) and @by_question.has(Question { fact, value })
      }
    }
  }

pub spec fn is_satisfied(literal: Literal, atoms: [Condition], situation: Situation) -> Bool {
  literal.atom < atoms.size and holds(atoms[literal.atom], situation) == literal.is_true
}

pub spec fn Clauses.allow(self, situation: Situation) -> Bool {
  every clause in @all {
    any literal in clause { is_satisfied(literal, @atoms, situation) }
  }
}

pub fn Clauses.new() -> Clauses {
  claim result.all.is_empty()

  Clauses {}
}

pub fn Clauses.add(edit self, take clause: List<Literal>) {
  claim identical(self, Clauses { ..old self, all: old @all + [old clause] })

  @all.push(clause)
}

pub fn Clauses.add_condition(edit self, condition: Condition) {
  claim every situation: Situation {
    if (old self).allow(situation) and holds(condition, situation) { @allow(situation) }
  }

  @add([@literal_for(condition)])
}

// The clauses have only gained atoms, and clauses that say what those mean.
spec fn Clauses.extends(self, before: Clauses) -> Bool {
  before.atoms.is_prefix_of(@atoms) and every situation: Situation {
    if before.allow(situation) { @allow(situation) }
  }
}

spec fn stands_for(literal: Literal, atoms: [Condition], condition: Condition) -> Bool {
  literal.atom < atoms.size and every situation: Situation {
    is_satisfied(literal, atoms, situation) == holds(condition, situation)
  }
}

fn Clauses.literal_for(edit self, condition: Condition) -> Literal {
  claim @extends(old self) and stands_for(result, @atoms, condition)

  match condition {
    :ask(question) => @literal_asking(question)
    :opposite(inner) => @literal_for(inner).opposite()
    :all(parts) => @literal_joining(condition, parts, decisive: false)
    :either(parts) => @literal_joining(condition, parts, decisive: true)
  }
}

fn Clauses.add_atom(edit self, condition: Condition) -> Literal {
  @atoms.push(condition)
  Literal { atom: @atoms.size - 1, is_true: true }
}

fn Clauses.literal_for_fact(edit self, fact: Name) -> Literal {
  claim @extends(old self) and stands_for(result, @atoms, :ask(Question { fact }))

  if @by_question.get(Question { fact }) is some(atom) { return Literal { atom, is_true: true } }
  is_on = @add_atom(:ask(Question { fact }))
  @by_question[Question { fact }] = is_on.atom
  is_on
}

fn Clauses.literal_asking(edit self, question: Question) -> Literal {
  claim @extends(old self) and stands_for(result, @atoms, :ask(question))

  is_on = @literal_for_fact(question.fact)
  if question.value is none { return is_on }
  if @by_question.get(question) is some(atom) { return Literal { atom, is_true: true } }

  // A fact that has this value is on, and has no other.
  has_value = @add_atom(:ask(question))
  @add([has_value.opposite(), is_on])
  @by_question[question] = has_value.atom
  atom = @by_values.get(question.fact) else {
    @by_values[question.fact] = has_value.atom
    return has_value
  }

  // One atom stands for all the earlier values, or a thousand of them would take a million clauses.
  has_earlier = Literal { atom, is_true: true }
  @add([has_value.opposite(), has_earlier.opposite()])
  has_either = @add_atom(any_of([@atoms[atom], :ask(question)]))
  @add([has_earlier.opposite(), has_either])
  @add([has_value.opposite(), has_either])
  @by_values[question.fact] = has_either.atom
  has_value
}

// The whole has the decisive answer just if one of its parts has.
fn Clauses.literal_joining(
  edit self,
  whole: Condition,
  parts: [Condition],
  decisive: Bool,
) -> Literal {
  proved require every situation: Situation {
    (holds(whole, situation) == decisive)
      == any part in parts { holds(part, situation) == decisive }
  }

  claim @extends(old self) and stands_for(result, @atoms, whole)

  joined = @add_atom(whole)
  is_decided = if decisive { joined } else { joined.opposite() }
  var some_part_decides: List<Literal> = [is_decided.opposite()]
  for at, part in parts {
    invariant every situation: Situation {
      if holds(whole, situation) != decisive
          or any done in parts[..at] { holds(done, situation) == decisive } {
        any literal in some_part_decides { is_satisfied(literal, @atoms, situation) }
      }
    }

    literal = @literal_for(part)
    decides = if decisive { literal } else { literal.opposite() }
    @add([decides.opposite(), is_decided])
    some_part_decides.push(decides)
  }

  @add(some_part_decides)
  joined
}
