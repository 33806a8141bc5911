// Conditions, and the situations in which they're true.

// A fact or a value, as its position in a `Names`.
pub type Name = distinct Int

// A fact such as `dialog` is off, or on with a value such as `find`, or on with no value that any
// condition names. It never has two values at once.
pub type Setting = off | on | value(Name)

// One state of the application. A fact that isn't listed is off.
pub data Situation { settings: Map<Name, Setting> = Map() }

// Asks whether a fact has this value, or with no value, whether it's on at all.
pub data Question { fact: Name, value: Name? = none }

pub type Condition =
  | ask(Question)
  | opposite(Frozen<Condition>)
  | all(Frozen<List<Condition>>)
  | either(Frozen<List<Condition>>)

pub fn Situation.setting(self, fact: Name) -> Setting { @settings.get(fact) else :off }

pub fn Situation.answers_yes(self, question: Question) -> Bool {
  claim result == match (@settings.get(question.fact), question.value) {
    (none | some(:off), _) => false
    (some(_), none) => true
    (some(:on), some(_)) => false
    (some(:value(actual)), some(asked)) => actual == asked
  }

  match question.value {
    some(value) => @setting(question.fact) == :value(value)
    none => @setting(question.fact) != :off
  }
}

// What a condition means. The other modules' claims are stated with this.
pub spec fn holds(condition: Condition, situation: Situation) -> Bool {
  match condition {
    :ask(question) => situation.answers_yes(question)
    :opposite(inner) => not holds(inner, situation)
    :all(parts) => every part in parts { holds(part, situation) }
    :either(parts) => any part in parts { holds(part, situation) }
  }
}

pub fn Condition.is_true_in(self, situation: Situation) -> Bool {
  claim result == holds(self, situation)

  match self {
    :ask(question) => situation.answers_yes(question)
    :opposite(inner) => not inner.is_true_in(situation)
    :all(parts) => parts.all(part => part.is_true_in(situation))
    :either(parts) => parts.any(part => part.is_true_in(situation))
  }
}

// A condition's terms are its facts, as questions with no value, and its comparisons.
pub spec fn has_term(condition: Condition, term: Question) -> Bool {
  match condition {
    :ask(question) => term.fact == question.fact and (term.value is none or term == question)
    :opposite(inner) => has_term(inner, term)
    :all(parts) | :either(parts) => any part in parts { has_term(part, term) }
  }
}

pub fn terms_in(condition: Condition) -> List<Question> {
  claim every term: Question { result.has(term) == has_term(condition, term) }

  match condition {
    :ask(question) if question.value is none => [question]
    :ask(question) => [Question { fact: question.fact }, question]
    :opposite(inner) => terms_in(inner)
    :all(parts) | :either(parts) => {
      var terms = List<Question>()
      for part in parts { terms.append(terms_in(part)) }
      terms
    }
  }
}

pub spec fn mentions(condition: Condition, fact: Name) -> Bool {
  has_term(condition, Question { fact })
}

// A fact may be listed more than once.
pub fn facts_in(condition: Condition) -> List<Name> {
  claim every fact: Name { result.has(fact) == mentions(condition, fact) }

  terms_in(condition).filter_map(term => if term.value is none { term.fact } else { none })
}

pub fn all_of(take parts: List<Condition>) -> Condition { :all(Frozen.of(parts)) }

pub fn any_of(take parts: List<Condition>) -> Condition { :either(Frozen.of(parts)) }

pub fn opposite_of(take inner: Condition) -> Condition { :opposite(Frozen.of(inner)) }

pub fn anywhere() -> Condition {
  claim every situation: Situation { holds(result, situation) }

  all_of([])
}

// Numbers the words that conditions use, so that a search doesn't compare text.
pub type Names {
  by_text: Map<Text, Name> = Map(),
  texts: List<Text> = [],
  pub values_of: Map<Name, Set<Name>> = Map(),  // This has every fact, even one with no values.
}
  // Two words never share a number, and no word has two.
  claim every text, name in @by_text { 0 <= Int(name) < @texts.size and @texts[Int(name)] == text }
  claim every at, text in @texts { @by_text.get(text) is some(name) and Int(name) == at }

pub fn Names.new() -> Names { Names {} }

pub fn Names.add(edit self, text: Str) -> Name {
  claim (old @texts).is_prefix_of(@texts) and @texts.get(Int(result)) == text

  if @by_text.get(text) is some(known) { return known }
  name = Name(@texts.size)
  @by_text[text] = name
  @texts.push(text)
  name
}

// Forgets the facts and values that none of these conditions has. Every word keeps its number.
pub fn Names.keep_facts_of(edit self, take conditions: List<Condition>) {
  @values_of.clear()
  for term in terms_in(all_of(conditions)) {
    edit values = @values_of.get_or_insert(term.fact, Set())
    if term.value is some(value) { values.add(value) }
  }
}

pub fn Names.text(self, name: Name) -> Str { @texts[Int(name)] }
