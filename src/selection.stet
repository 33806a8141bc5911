// Which contexts the answers are for.
import ./conditions { Condition, Situation, any_of, anywhere, holds }
import ./keymap { Context, Keymap, anywhere_name, overlap }
import ./strokes { Stroke }

// With no contexts at all, every key would be free.
pub type Contexts = List<Context> where it.size > 0

pub type Selection {
  pub readonly contexts: Contexts,  // A page has an answer for each of these.
  pub readonly union: Condition,
  pub readonly is_everything: Bool,  // This is true when no context is ticked.
}
  claim every situation: Situation {
    holds(@union, situation) == any context in @contexts { holds(context.condition, situation) }
  }
  claim if @is_everything {
    every situation: Situation { holds(@union, situation) }
  }

// Selects just these contexts.
pub fn Selection.new(take contexts: Contexts) -> Selection {
  claim identical(result.contexts, old contexts) and not result.is_everything

  Selection { union: any_of(contexts.map(it => it.condition)), contexts, is_everything: false }
}

pub spec fn Selection.is_everything_with(self, named: [Context]) -> Bool {
  @is_everything
    and @contexts[1..] == named
    and @contexts[0].name == anywhere_name
    and every situation: Situation { holds(@contexts[0].condition, situation) }
}

// Selects every situation. That's these contexts, and before them, one that also has the situations
// that they don't cover.
pub fn everything(named: [Context] = []) -> Selection {
  claim result.is_everything_with(named)

  first = Context { name: anywhere_name, condition: anywhere(), written_condition: "" }
  Selection { contexts: [first] + named, union: anywhere(), is_everything: true }
}

// `ticked` has positions in the contexts.
pub spec fn has_ticks(contexts: [Context], ticked: Set<Size>) -> Bool {
  any at in 0..contexts.size { ticked.has(at) }
}

// The situation is in a context that's ticked, or else none is ticked.
pub spec fn is_selected(contexts: [Context], ticked: Set<Size>, situation: Situation) -> Bool {
  not has_ticks(contexts, ticked)
    or any at, context in contexts { ticked.has(at) and holds(context.condition, situation) }
}

pub spec fn Selection.is_for(self, contexts: [Context], ticked: Set<Size>) -> Bool {
  (every situation: Situation {
    holds(@union, situation) == is_selected(contexts, ticked, situation)
  })
    and if has_ticks(contexts, ticked) {
      not @is_everything
        and @contexts
          == range_list(0, contexts.size).filter(at => ticked.has(at)).map(at => contexts[at])
    } else {
      @is_everything_with(contexts)
    }
}

pub fn selected_of(contexts: [Context], ticked: Set<Size>) -> Selection {
  claim result.is_for(contexts, ticked)

  var selected = List<Context>()
  for at, context in contexts {
    invariant selected
      == range_list(0, at).filter(done => ticked.has(done)).map(done => contexts[done])

    invariant every each in selected {
      any done in 0..at { ticked.has(done) and identical(each, contexts[done]) }
    }

    if ticked.has(at) { selected.push(context) }
  }

  if selected.is_empty() { everything(contexts) } else { Selection.new(selected) }
}

// A binding can be active on these keys, on a start of them or on a longer sequence, in a situation
// that's selected.
pub spec fn is_taken(keymap: Keymap, ticked: Set<Size>, keys: [Stroke]) -> Bool {
  opaque

  any binding in keymap.bindings {
    overlap(binding.keys, keys) and any situation: Situation {
      holds(keymap.rules, situation)
        and holds(binding.condition, situation)
        and is_selected(keymap.contexts, ticked, situation)
    }
  }
}
