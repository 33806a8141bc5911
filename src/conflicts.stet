// Pairs of bindings that get in each other's way. These don't depend on the selected contexts.
import ./conditions { Situation, holds }
import ./keymap { BindingId, Keymap }
import ./strokes
import ./winners { hides, is_active, wins }

// `ahead` has the same keys as `behind` and outranks it, or else its keys are the start of the
// other's. A pair that doesn't clash is always of the second kind.
pub data Conflict { ahead: BindingId, behind: BindingId, is_clash: Bool }

pub spec fn are_both_active(keymap: Keymap, a: Int, b: Int, situation: Situation) -> Bool {
  holds(keymap.rules, situation)
    and is_active(keymap, a, situation)
    and is_active(keymap, b, situation)
}

pub spec fn can_meet(keymap: Keymap, a: Int, b: Int) -> Bool {
  any situation: Situation { are_both_active(keymap, a, b, situation) }
}

pub spec fn is_start_of(keymap: Keymap, short: Int, long: Int) -> Bool {
  (a, b) = (keymap.bindings[short].keys, keymap.bindings[long].keys)
  a.size < b.size and a.is_prefix_of(b)
}

pub spec fn is_real(keymap: Keymap, conflict: Conflict) -> Bool {
  conflict.ahead < keymap.bindings.size
    and conflict.behind < keymap.bindings.size
    and hides(keymap, conflict.ahead, conflict.behind)
    and conflict.is_clash == can_meet(keymap, conflict.ahead, conflict.behind)
    and (conflict.is_clash or is_start_of(keymap, conflict.ahead, conflict.behind))
}

pub spec fn lists(conflicts: [Conflict], ahead: Int, behind: Int) -> Bool {
  any conflict in conflicts { conflict.ahead == ahead and conflict.behind == behind }
}

// A shortcut that starts a longer one is always reported.
pub spec fn has_every_shared_start(keymap: Keymap, conflicts: [Conflict]) -> Bool {
  every short in 0..keymap.bindings.size {
    every long in 0..keymap.bindings.size {
      if is_start_of(keymap, short, long) { lists(conflicts, short, long) }
    }
  }
}

// No clash is missed, whichever of the two is ahead.
pub spec fn has_every_clash(keymap: Keymap, conflicts: [Conflict]) -> Bool {
  every a in 0..keymap.bindings.size {
    every b in 0..keymap.bindings.size {
      if a != b and keymap.bindings[a].keys == keymap.bindings[b].keys and can_meet(keymap, a, b) {
        lists(conflicts, a, b) or lists(conflicts, b, a)
      }
    }
  }
}

// The conflicts are in the order of their keys.
pub fn find_all(keymap: Keymap) -> List<Conflict> {
  claim every conflict in result { is_real(keymap, conflict) }
  claim has_every_shared_start(keymap, result)
  claim has_every_clash(keymap, result)

  var found = List<Conflict>()
  for behind in 0..keymap.bindings.size {
    invariant every done in 0..behind { lists_all_against(keymap, found, done) }

    found.append(against(keymap, behind))
  }

  spelled = keymap.bindings.map(binding => strokes.spell(binding.keys))
  found.sort_by(conflict => spelled[conflict.behind][..])
  found
}

// Returns what `find_all` would, but only solves the pairs in which a binding has changed. `known`
// has the conflicts of an earlier keymap, and `kept` has the id now of each of its bindings that
// hasn't changed.
pub fn find_again(keymap: Keymap, known: [Conflict], kept: [BindingId?]) -> List<Conflict> {
  var found = known.filter_map(conflict => Conflict {
    ahead: try kept[conflict.ahead],
    behind: try kept[conflict.behind],
    is_clash: conflict.is_clash,
  })

  unchanged = Set.of(kept.filter_map(id => id))
  for id in 0..keymap.bindings.size {
    if unchanged.has(id) { continue }
    found.append(against(keymap, id))

    // A changed one that's behind it has its own turn.
    for behind in keymap.overlapping(keymap.bindings[id].keys) {
      if unchanged.has(behind)
          and winners.is_ahead(keymap, id, behind)
          and between(keymap, id, behind) is some(conflict) {
        found.push(conflict)
      }
    }
  }

  // Those with the same keys go in the order in which `find_all` comes to them.
  spelled = keymap.bindings.map(binding => strokes.spell(binding.keys))
  found.sort_by(conflict => (spelled[conflict.behind][..], conflict.behind, conflict.ahead))
  found
}

spec fn lists_all_against(keymap: Keymap, conflicts: [Conflict], behind: Int) -> Bool {
  every ahead in 0..keymap.bindings.size {
    if hides(keymap, ahead, behind)
        and (is_start_of(keymap, ahead, behind) or can_meet(keymap, ahead, behind)) {
      lists(conflicts, ahead, behind)
    }
  }
}

fn against(keymap: Keymap, behind: BindingId) -> List<Conflict> {
  require behind < keymap.bindings.size
  claim every conflict in result { is_real(keymap, conflict) }
  claim lists_all_against(keymap, result, behind)

  var found = List<Conflict>()
  for ahead in winners.ahead_of(keymap, behind) {
    if between(keymap, ahead, behind) is some(conflict) { found.push(conflict) }
  }

  found
}

// The first binding has to be one that would hide the second.
fn between(keymap: Keymap, ahead: BindingId, behind: BindingId) -> Conflict? {
  (a, b) = (keymap.bindings[ahead], keymap.bindings[behind])
  is_clash = keymap.can_happen([a.condition, b.condition])
  if is_clash or a.keys.size < b.keys.size { Conflict { ahead, behind, is_clash } } else { none }
}

// Returns, for each binding, those that clash with it and hide it.
pub fn rivals_in(keymap: Keymap, conflicts: [Conflict]) -> List<List<BindingId>> {
  var rivals = List.filled(keymap.bindings.size, List<BindingId>())
  for conflict in conflicts {
    if conflict.is_clash { rivals[conflict.behind].push(conflict.ahead) }
  }

  rivals
}

fn meeting(keymap: Keymap, a: BindingId, b: BindingId) -> Situation? {
  require a < keymap.bindings.size, b < keymap.bindings.size
  claim (result is not none) == can_meet(keymap, a, b)
  claim if result is some(situation) { are_both_active(keymap, a, b, situation) }

  keymap.example_of([keymap.bindings[a].condition, keymap.bindings[b].condition])
}

// `is_won_by_another` says that a third binding hides both, as one then does wherever they meet.
pub data Example { situation: Situation, is_won_by_another: Bool }

pub fn example_of(keymap: Keymap, conflict: Conflict) -> Example? {
  require conflict.ahead < keymap.bindings.size, conflict.behind < keymap.bindings.size
  claim (result is not none) == can_meet(keymap, conflict.ahead, conflict.behind)
  claim if result is some(example) {
    are_both_active(keymap, conflict.ahead, conflict.behind, example.situation)
      and example.is_won_by_another != wins(keymap, conflict.ahead, example.situation)
  }

  claim if result is some(example) and example.is_won_by_another {
    every situation: Situation {
      not (are_both_active(keymap, conflict.ahead, conflict.behind, situation)
        and wins(keymap, conflict.ahead, situation))
    }
  }

  wanted = [
    keymap.bindings[conflict.behind].condition,
    winners.where_it_wins(keymap, conflict.ahead),
  ]
  if keymap.example_of(wanted) is some(situation) {
    return Example { situation, is_won_by_another: false }
  }

  Example {
    situation: try meeting(keymap, conflict.ahead, conflict.behind),
    is_won_by_another: true,
  }
}
