// Which keys are still available.
import ./conditions { Situation }
import ./keyboard
import ./keymap { BindingId, Context, Keymap, overlap, starts }
import ./selection { Selection }
import ./strokes { Stroke }
import ./winners { is_active, is_in, wins }

// In none of the contexts can a binding be active on these keys, on a start of them or on a longer
// sequence that they start.
pub spec fn is_unused(keymap: Keymap, keys: [Stroke], contexts: [Context]) -> Bool {
  every id in 0..keymap.bindings.size {
    not (overlap(keymap.bindings[id].keys, keys) and is_used(keymap, id, contexts))
  }
}

pub spec fn is_used(keymap: Keymap, id: Int, contexts: [Context]) -> Bool {
  any context in contexts {
    any situation: Situation {
      is_in(keymap, context.condition, situation) and is_active(keymap, id, situation)
    }
  }
}

fn can_be_active(keymap: Keymap, id: BindingId, selected: Selection) -> Bool {
  require id < keymap.bindings.size
  claim result == is_used(keymap, id, selected.contexts)

  selected.contexts.any(context => keymap.can_happen([
    context.condition,
    keymap.bindings[id].condition,
  ]))
}

pub fn is_free(keymap: Keymap, keys: [Stroke], selected: Selection) -> Bool {
  claim result == is_unused(keymap, keys, selected.contexts)

  not keymap.overlapping(keys).any(id => can_be_active(keymap, id, selected))
}

pub type Usage =
  | free
  | bound      // It's a complete shortcut.
  | conflict   // It's one that is hidden somewhere, or that also starts a longer one.
  | leads_on   // Longer shortcuts start with it.
  | cut_short  // A start of it is a complete shortcut.

// The keys are a complete shortcut and also the start of a longer one, whatever their conditions.
pub spec fn is_shared_start(keymap: Keymap, keys: [Stroke]) -> Bool {
  (any binding in keymap.bindings { binding.keys == keys })
    and any binding in keymap.bindings { starts(keys, binding.keys) }
}

// Somewhere in the contexts, a binding on these keys is active and doesn't win.
spec fn is_hidden(keymap: Keymap, keys: [Stroke], contexts: [Context]) -> Bool {
  any id, binding in keymap.bindings {
    binding.keys == keys and any context in contexts {
      any situation: Situation {
        is_in(keymap, context.condition, situation)
          and is_active(keymap, id, situation)
          and not wins(keymap, id, situation)
      }
    }
  }
}

pub fn usage(keymap: Keymap, keys: [Stroke], selected: Selection) -> Usage {
  claim (result == :free) == is_unused(keymap, keys, selected.contexts)

  // A shortcut that starts a longer one is marked, unless none of the contexts uses the keys.
  claim (result == :conflict)
    == (result != :free
      and (is_shared_start(keymap, keys) or is_hidden(keymap, keys, selected.contexts)))

  // The other marks say where the bindings are that the contexts use.
  spec is_bound = any id, binding in keymap.bindings {
    binding.keys == keys and is_used(keymap, id, selected.contexts)
  }

  spec leads_on = any id, binding in keymap.bindings {
    starts(keys, binding.keys) and is_used(keymap, id, selected.contexts)
  }

  spec is_cut_short = any id, binding in keymap.bindings {
    starts(binding.keys, keys) and is_used(keymap, id, selected.contexts)
  }

  claim if result == :bound { is_bound and not leads_on }
  claim if result == :leads_on { leads_on and not is_bound }
  claim if result == :cut_short { is_cut_short and not is_bound and not leads_on }

  if is_free(keymap, keys, selected) { return :free }
  overlaps = keymap.overlaps_of(keys)
  prove overlaps.has_shared_start() == is_shared_start(keymap, keys)
  if overlaps.has_shared_start() { return :conflict }
  if overlaps.longer.any(id => can_be_active(keymap, id, selected)) { return :leads_on }
  if not overlaps.exact.any(id => can_be_active(keymap, id, selected)) { return :cut_short }

  has_hidden = overlaps.exact.any(
    id => winners.standing(keymap, id, selected.union) is :sometimes_hidden | :always_hidden
  )
  if has_hidden { :conflict } else { :bound }
}

// The free sequences that have another stroke at this position, the nearest first.
spec fn offers_at(
  keymap: Keymap,
  keys: [Stroke],
  at: Int,
  contexts: [Context],
  others: [Stroke],
) -> [[Stroke]] {
  require 0 <= at < keys.size

  others
    .filter(
      other => may_replace(keys[at], other, at)
        and is_unused(keymap, keys.with_item_at(at, other), contexts)
    )
    .map(other => keys.with_item_at(at, other))
}

spec fn differs_only_at(a: [Stroke], b: [Stroke], at: Int) -> Bool {
  a.size == b.size and every each in 0..a.size { (a[each] != b[each]) == (each == at) }
}

// Returns up to `count` free sequences that differ from this one by a stroke. The last stroke is
// changed first, and the first one only if that isn't enough.
pub fn free_near(
  keymap: Keymap,
  keys: [Stroke],
  selected: Selection,
  count: Size,
) -> List<List<Stroke>> {
  require not keys.is_empty()
  spec last = keys.size - 1
  claim every found in result { is_unused(keymap, found, selected.contexts) }
  claim every found in result {
    differs_only_at(found, keys, last) or differs_only_at(found, keys, 0)
  }

  claim every found in result { types_text(keys[0]) or not types_text(found[0]) }
  claim result.all_distinct(found => found)

  // They're the nearest, and there are fewer than `count` only if no more are free.
  claim result
    == (
      offers_at(keymap, keys, last, selected.contexts, keyboard.strokes_near(keys[last]))
        + if last == 0 {
          []
        } else {
          offers_at(keymap, keys, 0, selected.contexts, keyboard.strokes_near(keys[0]))
        }
    ).first_items(count)

  var free = free_at(keymap, keys, keys.size - 1, selected, count)
  if keys.size > 1 and free.size < count {
    free.append(free_at(keymap, keys, 0, selected, count - free.size))
  }

  free
}

fn free_at(
  keymap: Keymap,
  keys: [Stroke],
  at: Size,
  selected: Selection,
  count: Size,
) -> List<List<Stroke>> {
  require at < keys.size
  claim result
    == offers_at(keymap, keys, at, selected.contexts, keyboard.strokes_near(keys[at]))
      .first_items(count)
  claim every found in result {
    is_unused(keymap, found, selected.contexts)
      and differs_only_at(found, keys, at)
      and may_replace(keys[at], found[at], at)
  }

  claim result.all_distinct(found => found)

  others = keyboard.strokes_near(keys[at])
  var free = List<List<Stroke>>(), candidate: List<Stroke> = copy keys
  for tried, other in others {
    invariant free.size <= count
      and free == offers_at(keymap, keys, at, selected.contexts, others[..tried])

    if free.size == count { return free }
    if at == 0 and types_text(other) and not types_text(keys[at]) { continue }

    candidate[at] = other
    if is_free(keymap, candidate, selected) { free.push(copy candidate) }
  }

  free
}

spec fn may_replace(stroke: Stroke, other: Stroke, at: Int) -> Bool {
  at != 0 or types_text(stroke) or not types_text(other)
}

// Even if no binding uses the letter J, it would be a poor offer in place of Ctrl-K.
fn types_text(stroke: Stroke) -> Bool {
  is_held = stroke.modifiers.ctrl or stroke.modifiers.alt or stroke.modifiers.cmd
  not is_held
    and (stroke.key.char_count() == 1
      or stroke.key is "space" | "enter" | "tab" | "backspace"
      or stroke.key.starts_with("numpad"))
}
