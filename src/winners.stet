// Which binding runs when keys are pressed.
import ./conditions { Condition, Situation, all_of, any_of, holds, opposite_of }
import ./keymap { BindingId, Keymap, overlap }
import ./strokes { Stroke }

// Whether the first binding keeps the second from running, where both conditions are true.
pub spec fn hides(keymap: Keymap, first: Int, second: Int) -> Bool {
  (a, b) = (keymap.bindings[first], keymap.bindings[second])
  if a.keys == b.keys {
    a.priority > b.priority or (a.priority == b.priority and first > second)
  } else {
    a.keys.is_prefix_of(b.keys)
  }
}

pub spec fn is_active(keymap: Keymap, id: Int, situation: Situation) -> Bool {
  holds(keymap.bindings[id].condition, situation)
}

pub spec fn wins(keymap: Keymap, id: Int, situation: Situation) -> Bool {
  is_active(keymap, id, situation) and every other in 0..keymap.bindings.size {
    not (hides(keymap, other, id) and is_active(keymap, other, situation))
  }
}

// Whether the situation can happen, and is part of the context.
pub spec fn is_in(keymap: Keymap, context: Condition, situation: Situation) -> Bool {
  holds(keymap.rules, situation) and holds(context, situation)
}

// No press of keys runs two commands.
pub proof fn only_one_wins(keymap: Keymap, a: BindingId, b: BindingId, situation: Situation) {
  require a < keymap.bindings.size, b < keymap.bindings.size
  require overlap(keymap.bindings[a].keys, keymap.bindings[b].keys)
  claim if wins(keymap, a, situation) and wins(keymap, b, situation) { a == b }
}

// A binding that's active and doesn't win is hidden by one that does, so its keys still run
// something.
pub proof fn a_winner_hides_it(keymap: Keymap, id: BindingId, situation: Situation) {
  require id < keymap.bindings.size, is_active(keymap, id, situation)
  claim wins(keymap, id, situation) or any other in 0..keymap.bindings.size {
    hides(keymap, other, id) and wins(keymap, other, situation)
  }

  decreases range_list(0, keymap.bindings.size).count(other => hides(keymap, other, id))

  if range_list(0, keymap.bindings.size)
        .first_where(other => hides(keymap, other, id) and is_active(keymap, other, situation))
      is some(ahead) {
    a_winner_hides_it(keymap, ahead, situation)
  }
}

// Returns the bindings that would hide this one, whether or not they can be active with it.
pub fn ahead_of(keymap: Keymap, id: BindingId) -> List<BindingId> {
  require id < keymap.bindings.size
  claim every other in result { other < keymap.bindings.size and hides(keymap, other, id) }
  claim every other in 0..keymap.bindings.size {
    if hides(keymap, other, id) { result.has(other) }
  }

  keymap.overlapping(keymap.bindings[id].keys).filter(other => is_ahead(keymap, other, id))
}

// Whether the first binding would hide the second, if their keys overlap.
pub inline fn is_ahead(keymap: Keymap, first: BindingId, second: BindingId) -> Bool {
  (a, b) = (keymap.bindings[first], keymap.bindings[second])
  (a.keys.size, b.priority, second) < (b.keys.size, a.priority, first)
}

// Returns a condition that's true just where the binding wins.
pub fn where_it_wins(keymap: Keymap, id: BindingId) -> Condition {
  require id < keymap.bindings.size
  claim every situation: Situation { holds(result, situation) == wins(keymap, id, situation) }

  where_it_beats(keymap, id, ahead_of(keymap, id))
}

// Returns a condition that's true just where the binding is active and none of its rivals is.
fn where_it_beats(keymap: Keymap, id: BindingId, rivals: [BindingId]) -> Condition {
  hidden = any_of(rivals.map(other => keymap.bindings[other].condition))
  all_of([keymap.bindings[id].condition, opposite_of(hidden)])
}

// Each of the rivals would hide the binding, and they include all that can be active with it.
pub spec fn are_rivals(keymap: Keymap, id: Int, rivals: [BindingId]) -> Bool {
  (every other in rivals { other < keymap.bindings.size and hides(keymap, other, id) })
    and every other in 0..keymap.bindings.size {
      every situation: Situation {
        if hides(keymap, other, id)
            and holds(keymap.rules, situation)
            and is_active(keymap, other, situation)
            and is_active(keymap, id, situation) {
          rivals.has(other)
        }
      }
    }
}

// How a binding does in the situations of a context in which it's active.
pub type Standing = inactive | always_wins | sometimes_hidden | always_hidden

pub spec fn is_standing(keymap: Keymap, id: Int, context: Condition, standing: Standing) -> Bool {
  wins_somewhere = any situation: Situation {
    is_in(keymap, context, situation) and wins(keymap, id, situation)
  }

  loses_somewhere = any situation: Situation {
    is_in(keymap, context, situation)
      and is_active(keymap, id, situation)
      and not wins(keymap, id, situation)
  }

  (standing is :always_wins | :sometimes_hidden) == wins_somewhere
    and (standing is :sometimes_hidden | :always_hidden) == loses_somewhere
}

pub fn standing(keymap: Keymap, id: BindingId, context: Condition) -> Standing {
  require id < keymap.bindings.size
  claim is_standing(keymap, id, context, result)

  standing_among(keymap, id, ahead_of(keymap, id), context)
}

// Returns what `standing` would, for a caller that already has the binding's rivals.
pub fn standing_among(
  keymap: Keymap,
  id: BindingId,
  rivals: [BindingId],
  context: Condition,
) -> Standing {
  require id < keymap.bindings.size
  proved require are_rivals(keymap, id, rivals)
  claim is_standing(keymap, id, context, result)

  winning = where_it_beats(keymap, id, rivals)
  wins_somewhere = keymap.can_happen([context, winning])
  loses_somewhere =
    keymap.can_happen([context, keymap.bindings[id].condition, opposite_of(winning)])
  match (wins_somewhere, loses_somewhere) {
    (true, false) => :always_wins
    (true, true) => :sometimes_hidden
    (false, true) => :always_hidden
    (false, false) => :inactive
  }
}

// Returns each binding that pressing these keys runs, somewhere in the context. That includes one
// that runs before the last of them is pressed.
pub fn winners_of(keymap: Keymap, keys: [Stroke], context: Condition) -> List<BindingId> {
  claim every id in result { id < keymap.bindings.size }
  claim every id in 0..keymap.bindings.size {
    result.has(id)
      == (keymap.bindings[id].keys.is_prefix_of(keys) and any situation: Situation {
        is_in(keymap, context, situation) and wins(keymap, id, situation)
      })
  }

  keymap.overlapping(keys)
    .filter(id => keymap.bindings[id].keys.size <= keys.size and can_win(keymap, id, context))
}

fn can_win(keymap: Keymap, id: BindingId, context: Condition) -> Bool {
  require id < keymap.bindings.size
  claim result == any situation: Situation {
    is_in(keymap, context, situation) and wins(keymap, id, situation)
  }

  // Most bindings aren't active in a given context, which is much quicker to find out.
  keymap.can_happen([context, keymap.bindings[id].condition])
    and keymap.can_happen([context, where_it_wins(keymap, id)])
}

// Returns each binding that runs in place of this one, somewhere in the context where it's active.
pub fn hiders_of(keymap: Keymap, id: BindingId, context: Condition) -> List<BindingId> {
  require id < keymap.bindings.size
  claim every other in result { other < keymap.bindings.size }
  claim every other in 0..keymap.bindings.size {
    result.has(other) == runs_in_place_of(keymap, other, id, context)
  }

  binding = keymap.bindings[id]
  winners_of(keymap, binding.keys, all_of([context, binding.condition]))
    .filter(other => other != id)
}

pub spec fn runs_in_place_of(keymap: Keymap, other: Int, id: Int, context: Condition) -> Bool {
  hides(keymap, other, id) and any situation: Situation {
    is_in(keymap, context, situation)
      and is_active(keymap, id, situation)
      and wins(keymap, other, situation)
  }
}
