// Which contexts the answers are for. `ticked` has positions in a keymap's contexts.
import ./conditions { Situation, holds }
import ./free_keys { Selected }
import ./keymap { Context, Keymap, anywhere_name, overlap }
import ./strokes { Stroke }

pub spec fn has_ticks(contexts: [Context], ticked: Set<Size>) -> Bool {
  any at in 0..contexts.size { ticked.has(at) }
}

// The situation is in a context that's ticked, or else none is ticked.
pub spec fn is_selected(contexts: [Context], ticked: Set<Size>, situation: Situation) -> Bool {
  not has_ticks(contexts, ticked)
    or any at, context in contexts { ticked.has(at) and holds(context.condition, situation) }
}

// With none ticked, that's all of them, and the situations that no context covers too.
pub fn selected_of(contexts: [Context], ticked: Set<Size>) -> Selected {
  claim if has_ticks(contexts, ticked) {
    result == range_list(0, contexts.size).filter(at => ticked.has(at)).map(at => contexts[at])
  } else {
    result[1..] == contexts
      and result[0].name == anywhere_name
      and every situation: Situation { holds(result[0].condition, situation) }
  }

  claim every situation: Situation {
    (any context in result { holds(context.condition, situation) })
      == is_selected(contexts, ticked, situation)
  }

  var selected = List<Context>()
  for at, context in contexts {
    invariant selected
      == range_list(0, at).filter(done => ticked.has(done)).map(done => contexts[done])

    invariant every each in selected {
      any done in 0..at { ticked.has(done) and identical(each, contexts[done]) }
    }

    if ticked.has(at) { selected.push(context) }
  }

  if not selected.is_empty() { return selected }
  anywhere = Context {
    name: anywhere_name,
    condition: conditions.anywhere(),
    written_condition: "",
  }

  [anywhere] + contexts
}

// A binding can be active on these keys, on a start of them or on a longer sequence, in a situation
// that's selected.
pub spec fn is_taken(keymap: Keymap, ticked: Set<Size>, keys: [Stroke]) -> Bool {
  opaque

  any binding in keymap.bindings {
    overlap(binding.keys, keys) and any situation: Situation {
      holds(keymap.rules, situation)
        and holds(binding.condition, situation)
        and is_selected(keymap.contexts, ticked, situation)
    }
  }
}
