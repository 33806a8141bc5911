// Pairs of bindings that get in each other's way. They're found for every situation.
import ./conditions { Condition, Situation, anywhere, holds }
import ./keymap { BindingId, Keymap }
import ./strokes
import ./winners { hides, is_active, wins }

// `ahead` has the same keys as `behind` and outranks it, or else its keys are the start of the
// other's. A pair that doesn't clash is always of the second kind.
pub data Conflict { ahead: BindingId, behind: BindingId, is_clash: Bool }

pub spec fn are_both_active(keymap: Keymap, a: Int, b: Int, situation: Situation) -> Bool {
  holds(keymap.rules, situation)
    and is_active(keymap, a, situation)
    and is_active(keymap, b, situation)
}

pub spec fn can_meet(keymap: Keymap, a: Int, b: Int) -> Bool {
  any situation: Situation { are_both_active(keymap, a, b, situation) }
}

pub spec fn meet_in(
  keymap: Keymap,
  a: Int,
  b: Int,
  context: Condition,
  situation: Situation,
) -> Bool {
  holds(context, situation) and are_both_active(keymap, a, b, situation)
}

pub spec fn can_meet_in(keymap: Keymap, a: Int, b: Int, context: Condition) -> Bool {
  any situation: Situation { meet_in(keymap, a, b, context, situation) }
}

pub spec fn is_start_of(keymap: Keymap, short: Int, long: Int) -> Bool {
  (a, b) = (keymap.bindings[short].keys, keymap.bindings[long].keys)
  a.size < b.size and a.is_prefix_of(b)
}

pub spec fn is_real(keymap: Keymap, conflict: Conflict) -> Bool {
  conflict.ahead < keymap.bindings.size
    and conflict.behind < keymap.bindings.size
    and hides(keymap, conflict.ahead, conflict.behind)
    and conflict.is_clash == can_meet(keymap, conflict.ahead, conflict.behind)
    and (conflict.is_clash or is_start_of(keymap, conflict.ahead, conflict.behind))
}

pub spec fn lists(conflicts: [Conflict], ahead: Int, behind: Int) -> Bool {
  any conflict in conflicts { conflict.ahead == ahead and conflict.behind == behind }
}

// The two have to be listed, in this order.
spec fn is_due(keymap: Keymap, ahead: Int, behind: Int) -> Bool {
  hides(keymap, ahead, behind)
    and (is_start_of(keymap, ahead, behind) or can_meet(keymap, ahead, behind))
}

spec fn lists_all_against(keymap: Keymap, conflicts: [Conflict], behind: Int) -> Bool {
  every ahead in 0..keymap.bindings.size {
    if is_due(keymap, ahead, behind) { lists(conflicts, ahead, behind) }
  }
}

// The list has every conflict, and nothing else.
pub spec fn are_all(keymap: Keymap, conflicts: [Conflict]) -> Bool {
  (every conflict in conflicts { is_real(keymap, conflict) })
    and every behind in 0..keymap.bindings.size { lists_all_against(keymap, conflicts, behind) }
}

pub proof fn has_just_the_real_ones(keymap: Keymap, conflicts: [Conflict]) {
  require are_all(keymap, conflicts)
  claim every conflict: Conflict { conflicts.has(conflict) == is_real(keymap, conflict) }
}

// `are_all` goes by which binding is ahead. This says what it comes to without that idea, so a
// mistake there can't lose a pair unnoticed.
pub proof fn no_pair_is_missed(keymap: Keymap, conflicts: [Conflict]) {
  require are_all(keymap, conflicts)
  claim every a, first in keymap.bindings {
    every b, second in keymap.bindings {
      if is_start_of(keymap, a, b) {
        lists(conflicts, a, b)
      } else if a != b and first.keys == second.keys and can_meet(keymap, a, b) {
        lists(conflicts, a, b) or lists(conflicts, b, a)
      }
    }
  }
}

// The conflicts are in the order of their keys.
pub fn find_all(keymap: Keymap) -> List<Conflict> {
  claim are_all(keymap, result)

  var found = List<Conflict>()
  for behind in 0..keymap.bindings.size {
    invariant every done in 0..behind { lists_all_against(keymap, found, done) }

    found.append(against(keymap, behind))
  }

  spelled = keymap.bindings.map(binding => strokes.spell(binding.keys))
  found.sort_by(conflict => spelled[conflict.behind][..])
  found
}

// For each binding of `before` that `keymap` still has, `kept` has its id there. They're in the
// same order, and under the same rules.
pub spec fn keeps(keymap: Keymap, before: Keymap, kept: [BindingId?]) -> Bool {
  identical(keymap.rules, before.rules)
    and kept.size == before.bindings.size
    and every at, now in kept {
      if now is some(id) {
        id < keymap.bindings.size
          and identical(keymap.bindings[id], before.bindings[at])
          and every earlier in 0..at {
            if kept[earlier] is some(other) { other < id }
          }
      }
    }
}

// Returns what `find_all` would, but only solves the pairs in which a binding has changed. `known`
// has the conflicts of `before`.
pub fn find_again(
  keymap: Keymap,
  before: Keymap,
  known: [Conflict],
  kept: [BindingId?],
) -> List<Conflict> {
  proved require are_all(before, known) and keeps(keymap, before, kept)
  claim are_all(keymap, result)

  var found = carried_over(keymap, before, known, kept)
  unchanged = Set.of(kept.filter_map(id => id))
  for id in 0..keymap.bindings.size {
    invariant every behind in 0..keymap.bindings.size {
      every ahead in 0..keymap.bindings.size {
        if is_due(keymap, ahead, behind)
            and (if unchanged.has(behind) {
              unchanged.has(ahead) or ahead < id
            } else {
              behind < id
            }) {
          lists(found, ahead, behind)
        }
      }
    }

    if unchanged.has(id) { continue }
    found.append(against(keymap, id))

    // A changed one that's behind it has its own turn.
    found.append(led_by(keymap, id, unchanged))
  }

  prove are_all(keymap, found)

  // Those with the same keys go in the order in which `find_all` comes to them.
  spelled = keymap.bindings.map(binding => strokes.spell(binding.keys))
  found.sort_by(conflict => (spelled[conflict.behind][..], conflict.behind, conflict.ahead))
  found
}

fn carried_over(
  keymap: Keymap,
  before: Keymap,
  known: [Conflict],
  kept: [BindingId?],
) -> List<Conflict> {
  proved require are_all(before, known) and keeps(keymap, before, kept)
  claim every conflict in result { is_real(keymap, conflict) }
  claim every first in kept {
    every second in kept {
      if first is some(ahead) and second is some(behind) and is_due(keymap, ahead, behind) {
        lists(result, ahead, behind)
      }
    }
  }

  // Whether two bindings conflict doesn't depend on the others.
  prove every a, first in kept {
    every b, second in kept {
      if first is some(ahead) and second is some(behind) {
        hides(keymap, ahead, behind) == hides(before, a, b)
          and is_start_of(keymap, ahead, behind) == is_start_of(before, a, b)
          and can_meet(keymap, ahead, behind) == can_meet(before, a, b)
      }
    }
  }

  var found = List<Conflict>()
  for at, conflict in known {
    invariant every done in known[..at] {
      if kept[done.ahead] is some(ahead) and kept[done.behind] is some(behind) {
        lists(found, ahead, behind)
      }
    }

    if kept[conflict.ahead] is some(ahead) and kept[conflict.behind] is some(behind) {
      found.push(Conflict { ..conflict, ahead, behind })
    }
  }

  found
}

// Returns the conflicts in which this binding is ahead of one of those.
fn led_by(keymap: Keymap, ahead: BindingId, among: Set<BindingId>) -> List<Conflict> {
  require ahead < keymap.bindings.size
  claim every conflict in result { is_real(keymap, conflict) }
  claim every behind in 0..keymap.bindings.size {
    if among.has(behind) and is_due(keymap, ahead, behind) { lists(result, ahead, behind) }
  }

  var found = List<Conflict>()
  for behind in keymap.overlapping(keymap.bindings[ahead].keys) {
    if among.has(behind)
        and winners.is_ahead(keymap, ahead, behind)
        and between(keymap, ahead, behind) is some(conflict) {
      found.push(conflict)
    }
  }

  found
}

fn against(keymap: Keymap, behind: BindingId) -> List<Conflict> {
  require behind < keymap.bindings.size
  claim every conflict in result { is_real(keymap, conflict) }
  claim lists_all_against(keymap, result, behind)

  var found = List<Conflict>()
  for ahead in winners.ahead_of(keymap, behind) {
    if between(keymap, ahead, behind) is some(conflict) { found.push(conflict) }
  }

  found
}

// The first binding has to be one that would hide the second.
inline fn between(keymap: Keymap, ahead: BindingId, behind: BindingId) -> Conflict? {
  (a, b) = (keymap.bindings[ahead], keymap.bindings[behind])
  is_clash = keymap.can_happen([a.condition, b.condition])
  if is_clash or a.keys.size < b.keys.size { Conflict { ahead, behind, is_clash } } else { none }
}

// Returns, for each binding, those that clash with it and hide it.
pub fn rivals_in(keymap: Keymap, conflicts: [Conflict]) -> List<List<BindingId>> {
  proved require are_all(keymap, conflicts)
  claim result.size == keymap.bindings.size
  claim every id, others in result {
    every other: BindingId {
      others.has(other) == is_real(keymap, Conflict { ahead: other, behind: id, is_clash: true })
    }
  }

  claim every id, others in result { winners.are_rivals(keymap, id, others) }

  proof has_just_the_real_ones(keymap, conflicts)
  var rivals = List.filled(keymap.bindings.size, List<BindingId>())
  for at, conflict in conflicts {
    invariant every id, others in rivals {
      every other: BindingId {
        others.has(other)
          == conflicts[..at].has(Conflict { ahead: other, behind: id, is_clash: true })
      }
    }

    if conflict.is_clash { rivals[conflict.behind].push(conflict.ahead) }
  }

  rivals
}

fn meeting(keymap: Keymap, a: BindingId, b: BindingId, context: Condition) -> Situation? {
  require a < keymap.bindings.size, b < keymap.bindings.size
  claim (result is not none) == can_meet_in(keymap, a, b, context)
  claim if result is some(situation) { meet_in(keymap, a, b, context, situation) }

  keymap.example_of([keymap.bindings[a].condition, keymap.bindings[b].condition, context])
}

// `is_won_by_another` says that a third binding hides both, as one then does wherever they meet in
// the context.
pub data Example { situation: Situation, is_won_by_another: Bool }

pub fn example_of(keymap: Keymap, conflict: Conflict, context: Condition = anywhere()) -> Example? {
  require conflict.ahead < keymap.bindings.size, conflict.behind < keymap.bindings.size
  claim (result is not none) == can_meet_in(keymap, conflict.ahead, conflict.behind, context)
  claim if result is some(example) {
    meet_in(keymap, conflict.ahead, conflict.behind, context, example.situation)
      and example.is_won_by_another != wins(keymap, conflict.ahead, example.situation)
  }

  claim if result is some(example) and example.is_won_by_another {
    every situation: Situation {
      not (meet_in(keymap, conflict.ahead, conflict.behind, context, situation)
        and wins(keymap, conflict.ahead, situation))
    }
  }

  wanted = [
    keymap.bindings[conflict.behind].condition,
    winners.where_it_wins(keymap, conflict.ahead),
    context,
  ]
  if keymap.example_of(wanted) is some(situation) {
    return Example { situation, is_won_by_another: false }
  }

  Example {
    situation: try meeting(keymap, conflict.ahead, conflict.behind, context),
    is_won_by_another: true,
  }
}
