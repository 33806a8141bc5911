// All that the binding files say about an application.
import ./conditions { Condition, Names, Question, Situation, all_of, has_term, holds, terms_in }
import ./solver { Solver }
import ./strokes { Mistake, Stroke }

pub type Keys = List<Stroke> where it.size > 0

// A line of a binding file.
pub data Source { file: Text, line: Int }

pub fn Source.text(self) -> Text { "{@file}:{@line}" }

// Whether a binding is as its file has it, or is a change that's being tried.
pub type Origin = loaded | edited | added

pub data Binding {
  keys: Keys,
  command: Text,
  condition: Condition,
  written_condition: Text,  // This is empty if the binding has no `when`.
  priority: Int,
  source: Source,
  written: Text,  // This is its whole line, with any comment, but no spaces around it.
  origin: Origin = :loaded,
}

// A named set of situations, such as editing a table.
pub data Context {
  name: Text,
  condition: Condition,
  written_condition: Text,
  source: Source? = none,  // This is none unless it's from a file.
}

// With no context ticked, a page and the row of selected contexts say these for every situation.
pub const anywhere_name = "Anywhere"
pub const all_name = "all"

pub spec fn is_reserved(name: Str) -> Bool { name == anywhere_name or name == all_name }

pub fn check_context_name(name: Str) {
  claim fails == is_reserved(name)

  if name == anywhere_name or name == all_name {
    fail Mistake { message: "'{name}' can't name a context, since it stands for every situation" }
  }
}

// The position of a binding in its keymap.
pub type BindingId = Size

pub type Keymap {
  pub readonly bindings: List<Binding> = [],  // These are in the order in which they were loaded.
  pub readonly contexts: List<Context> = [],
  pub readonly rules: Condition,  // A situation can happen only if this is true.
  pub readonly names: Names,
  by_first_stroke: Map<Stroke, List<BindingId>> = Map(),
  pub readonly solver: Solver,
  terms_in_use: Set<Question>,
}
  claim identical(@solver.rules.whole, @rules)
  claim every _, ids in @by_first_stroke {
    every id in ids { id < @bindings.size }
  }
  claim every id, binding in @bindings {
    @by_first_stroke.get(binding.keys[0]) is some(ids) and ids.has(id)
  }
  claim every term: Question {
    @terms_in_use.has(term) == is_in_use(@bindings, @rules, term)
  }
  // Every key would look free in a context that can't happen.
  claim every context in @contexts { is_possible(@rules, context.condition) }
  claim every context in @contexts { not is_reserved(context.name) }
  claim every later, context in @contexts {
    every earlier in 0..later { @contexts[earlier].name != context.name }
  }

pub spec fn is_possible(rules: Condition, condition: Condition) -> Bool {
  any situation: Situation { holds(rules, situation) and holds(condition, situation) }
}

// Contexts don't count, or a slip that was copied to a second one would pass.
pub spec fn is_in_use(bindings: [Binding], rules: Condition, term: Question) -> Bool {
  has_term(rules, term) or any binding in bindings { has_term(binding.condition, term) }
}

pub fn Keymap.new(take rules: Condition, take names: Names) -> Keymap {
  claim result.bindings.is_empty() and result.contexts.is_empty()
  claim identical(result.rules, old rules) and identical(result.names, old names)

  Keymap { solver: Solver.new(rules), terms_in_use: Set.of(terms_in(rules)), rules, names }
}

pub fn Keymap.add_binding(edit self, take binding: Binding) {
  // No binding is lost or moved, since a later one wins a tie.
  claim identical(@bindings, old @bindings + [old binding])
  claim identical((@contexts, @rules, @names), old (@contexts, @rules, @names))

  @by_first_stroke.get_or_insert(binding.keys[0], []).push(@bindings.size)
  @terms_in_use.extend(terms_in(binding.condition))
  @bindings.push(binding)
}

// Returns the keymap with these bindings in place of its own. `names` has to number every word of
// the keymap's as it does.
pub fn Keymap.with_bindings(self, take bindings: List<Binding>, take names: Names) -> Keymap {
  claim identical(result.bindings, old bindings)
  claim identical((result.contexts, result.rules), (@contexts, @rules))

  // A typed context doesn't make a fact known.
  from_files = @contexts.filter(context => context.source is not none)
  names.keep_facts_of(
    bindings.map(it => it.condition) + from_files.map(it => it.condition) + [@rules]
  )

  var keymap = Keymap {
    contexts: @contexts,
    rules: @rules,
    names,
    solver: @solver,
    terms_in_use: Set.of(terms_in(@rules)),
  }

  for binding in take bindings { keymap.add_binding(binding) }
  keymap
}

pub spec fn Keymap.allows(self, wanted: [Condition], situation: Situation) -> Bool {
  holds(@rules, situation) and every part in wanted { holds(part, situation) }
}

// Whether a situation can happen that satisfies all of these conditions.
pub fn Keymap.can_happen(self, wanted: [Condition]) -> Bool {
  claim result == any situation: Situation { @allows(wanted, situation) }

  @solver.can_be_true(all_of(wanted))
}

// Returns such a situation.
pub fn Keymap.example_of(self, wanted: [Condition]) -> Situation? {
  claim if result is some(example) { @allows(wanted, example) }
  claim if result is none {
    every situation: Situation { not @allows(wanted, situation) }
  }

  @solver.example_of(all_of(wanted))
}

pub fn Keymap.add_context(edit self, take context: Context) {
  spec is_name_taken = is_reserved((old context).name)
    or any other in old @contexts { other.name == (old context).name }
  claim succeeds == (not is_name_taken and is_possible(@rules, (old context).condition))
  claim if succeeds {
    identical(self, Keymap { ..old self, contexts: old @contexts + [old context] })
  } else {
    identical(self, old self)
  }

  check_context_name(context.name)
  if @contexts.any(other => other.name == context.name) {
    fail Mistake { message: "there's already a context named '{context.name}'" }
  }

  if not @can_happen([context.condition]) {
    fail Mistake { message: "this context can never happen, so every key would look free in it" }
  }

  @contexts.push(context)
}

// Returns the condition's facts and comparisons that no binding or rule has. Each may be a slip.
pub fn Keymap.unused_terms(self, condition: Condition) -> List<Question> {
  claim every term: Question {
    result.has(term) == (has_term(condition, term) and not is_in_use(@bindings, @rules, term))
  }

  Set.of(terms_in(condition).filter(term => not @terms_in_use.has(term))).keys()
}

pub fn Keymap.is_unmatched(self, context: Context) -> Bool {
  claim result == any term: Question {
    has_term(context.condition, term) and not is_in_use(@bindings, @rules, term)
  }

  not @unused_terms(context.condition).is_empty()
}

pub spec fn starts(short: [Stroke], long: [Stroke]) -> Bool {
  short.size < long.size and short.is_prefix_of(long)
}

// Whether the sequences are the same, or one is the start of the other.
pub spec fn overlap(a: [Stroke], b: [Stroke]) -> Bool { a.is_prefix_of(b) or b.is_prefix_of(a) }

// Returns the bindings that are on these keys, on a start of them or on a longer sequence.
pub fn Keymap.overlapping(self, keys: [Stroke]) -> List<BindingId> {
  claim every id in result { id < @bindings.size and overlap(@bindings[id].keys, keys) }
  claim every id in 0..@bindings.size {
    if overlap(@bindings[id].keys, keys) { result.has(id) }
  }

  first = keys.first() else return List.filled_by(@bindings.size, id => id)
  ids = @by_first_stroke.get(first) else return []
  ids.filter(id => {
    shared = min(@bindings[id].keys.size, keys.size)
    @bindings[id].keys[..shared] == keys[..shared]
  })
}

// The bindings that overlap some keys: those on a start of them, on just them, and on a longer
// sequence.
pub data Overlaps {
  shorter: List<BindingId> = [],
  exact: List<BindingId> = [],
  longer: List<BindingId> = [],
}

pub fn Keymap.overlaps_of(self, keys: [Stroke]) -> Overlaps {
  claim every id in result.shorter { id < @bindings.size and starts(@bindings[id].keys, keys) }
  claim every id in result.exact { id < @bindings.size and @bindings[id].keys == keys }
  claim every id in result.longer { id < @bindings.size and starts(keys, @bindings[id].keys) }
  claim every id, binding in @bindings {
    if overlap(binding.keys, keys) {
      result.shorter.has(id) or result.exact.has(id) or result.longer.has(id)
    }
  }

  var overlaps = Overlaps {}
  for id in @overlapping(keys) {
    size = @bindings[id].keys.size
    if size < keys.size {
      overlaps.shorter.push(id)
    } else if size == keys.size {
      overlaps.exact.push(id)
    } else {
      overlaps.longer.push(id)
    }
  }

  overlaps
}

// Whether the keys are a complete shortcut, and also the start of a longer one.
pub fn Overlaps.has_shared_start(self) -> Bool { not @exact.is_empty() and not @longer.is_empty() }
