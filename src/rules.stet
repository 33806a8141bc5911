// Finds a rule that a situation breaks, while a search changes it a fact at a time. Only the rules
// that mention a changed fact are read again, so one team's choices don't cost a look at all the
// others' rules.
import ./conditions { Condition, Name, Setting, Situation, facts_in, holds, mentions }

pub type Rules {
  pub readonly whole: Condition,
  parts: List<Condition>,
  by_fact: Map<Name, List<Size>>,  // These are the positions of the parts that mention each fact.
}
  claim every situation: Situation {
    holds(@whole, situation) == every part in @parts { holds(part, situation) }
  }
  claim is_index_of(@by_fact, @parts)

spec fn is_index_of(by_fact: Map<Name, List<Size>>, parts: [Condition]) -> Bool {
  every at, part in parts {
    every fact: Name {
      if mentions(part, fact) { by_fact.get(fact) is some(listed) and listed.has(at) }
    }
  }
}

pub fn Rules.new(whole: Condition) -> Rules {
  claim identical(result.whole, whole)

  parts: List<Condition> = if whole is :all(each) { each.value } else { [whole] }
  var by_fact = Map<Name, List<Size>>()
  for at, part in parts {
    for fact in Set.of(facts_in(part)) { by_fact.get_or_insert(fact, []).push(at) }
  }

  Rules { whole, parts, by_fact }
}

// This is what both searches look for.
pub spec fn satisfies(goal: Condition, rules: Rules, situation: Situation) -> Bool {
  holds(goal, situation) and holds(rules.whole, situation)
}

// A situation that's being tried, and the positions of the rules that it might break.
pub type Trial { pub readonly situation: Situation, unchecked: List<Size> }

pub spec fn Trial.is_for(self, rules: Rules) -> Bool {
  every at, part in rules.parts { @unchecked.has(at) or holds(part, @situation) }
}

// Every fact is off in it.
pub fn Trial.new(rules: Rules) -> Trial {
  claim result.is_for(rules)

  Trial {
    situation: Situation {},
    unchecked: List.filled_by(rules.parts.size, at => Size(at)).reversed(),
  }
}

pub fn Trial.set(edit self, fact: Name, setting: Setting, rules: Rules) {
  proved require @is_for(rules)
  claim @is_for(rules)
  claim every each: Name {
    @situation.setting(each) == if each == fact { setting } else { (old @situation).setting(each) }
  }

  spec before = @situation
  @situation.settings[fact] = setting
  if rules.by_fact.get(fact) is some(listed) { @unchecked.extend(listed) }
  prove every part in rules.parts {
    mentions(part, fact) or holds(part, before) == holds(part, @situation)
  } by {
    only_mentioned_facts_matter(part, fact, before, @situation)
  }
}

proof fn only_mentioned_facts_matter(condition: Condition, fact: Name, a: Situation, b: Situation) {
  require every other: Name { other == fact or a.setting(other) == b.setting(other) }
  claim mentions(condition, fact) or holds(condition, a) == holds(condition, b)
}

pub fn Trial.broken_rule(edit self, rules: Rules) -> Condition? {
  proved require @is_for(rules)
  claim @is_for(rules) and identical(@situation, old @situation)
  claim if result is none { holds(rules.whole, @situation) }
  claim if result is some(rule) {
    not holds(rule, @situation) and every other: Situation {
      if holds(rules.whole, other) { holds(rule, other) }
    }
  }

  while @unchecked.last() is some(at) {
    if not rules.parts[at].is_true_in(@situation) { return rules.parts[at] }
    _ = @unchecked.pop()
  }

  none
}
