// What the changes do all together, against the files as they were loaded.
part effects/lemmas

import ./changes { Changes, Slot }
import ./conditions { Condition, Question, Situation, all_of, has_term, holds }
import ./conflicts { Conflict, can_meet, is_real, is_start_of }
import ./keymap { BindingId, Keymap, is_in_use }
import ./winners { Standing, hides, is_standing, wins }

// A binding whose word under Wins has changed. A new one had none before.
pub data Shift { id: BindingId, before: Standing?, after: Standing }

// The gone rows have the ids of the loaded keymap, and the rest have those of the changed one.
pub data Effect {
  new_rows: List<Conflict>,
  gone_rows: List<Conflict>,
  shifts: List<Shift>,
  slips: List<Question>,
}

// `keymap` has the changes made. `after` has its conflicts, and `before` those of the loaded one.
pub spec fn are_sides(
  changes: Changes,
  keymap: Keymap,
  before: [Conflict],
  after: [Conflict],
) -> Bool {
  changes.are_made_in(keymap)
    and conflicts.are_all(changes.loaded, before)
    and conflicts.are_all(keymap, after)
}

// `selected` is true in the selected contexts.
pub fn effect_of(
  changes: Changes,
  keymap: Keymap,
  before: [Conflict],
  after: [Conflict],
  selected: Condition,
) -> Effect {
  proved require are_sides(changes, keymap, before, after)
  spec in_force = changes.in_force()
  claim every row: Conflict {
    result.new_rows.has(row)
      == (is_real(keymap, row) and not is_real(changes.loaded, in_slots(row, in_force)))
  }

  claim every row: Conflict {
    result.gone_rows.has(row)
      == (is_real(changes.loaded, row) and not any now in after { in_slots(now, in_force) == row })
  }

  claim are_shifts(result.shifts, changes, keymap, selected)
  claim are_slips(result.slips, changes)

  // There may be millions of rows, and one between two unchanged bindings stays as it is.
  proof conflicts.has_just_the_real_ones(changes.loaded, before)
  proof conflicts.has_just_the_real_ones(keymap, after)
  proof unchanged_pairs_stay(changes, keymap)
  slots = changes.slots()
  prove every row in before {
    has_change(row, changes) or any now in after { in_slots(now, slots) == row }
  } by {
    if not has_change(row, changes) { an_unchanged_row_stays(changes, keymap, after, row) }
  }

  old_rows = before.filter(row => has_change(row, changes))
  rows = after.filter(row => has_change(in_slots(row, slots), changes))
  (were_listed, are_listed) = (Set.of(old_rows), Set.of(rows.map(row => in_slots(row, slots))))
  Effect {
    new_rows: rows.filter(row => not were_listed.has(in_slots(row, slots))),
    gone_rows: old_rows.filter(row => not are_listed.has(row)),
    shifts: shifts_in(changes, keymap, before, after, selected),
    slips: slips_in(changes),
  }
}

// With slots in place of ids, a row equals the loaded one that has the same two bindings, edited or
// not, in the same order and with the same word.
fn in_slots(conflict: Conflict, slots: [Slot]) -> Conflict {
  Conflict { ..conflict, ahead: slots[conflict.ahead], behind: slots[conflict.behind] }
}

fn has_change(row: Conflict, changes: Changes) -> Bool {
  changes.is_changed(row.ahead) or changes.is_changed(row.behind)
}

// Both words of each shift are right, and they differ. Every other binding's word is as it was.
pub spec fn are_shifts(
  shifts: [Shift],
  changes: Changes,
  keymap: Keymap,
  selected: Condition,
) -> Bool {
  (every shift in shifts { is_right(shift, changes, keymap, selected) })
    and every id, slot in changes.in_force() {
      (any shift in shifts { shift.id == id })
        or keeps_its_word(changes.loaded, slot, keymap, id, selected)
    }
}

spec fn is_right(shift: Shift, changes: Changes, keymap: Keymap, selected: Condition) -> Bool {
  changes.in_force().get(shift.id) is some(slot)
    and shift.before != shift.after
    and is_standing(keymap, shift.id, selected, shift.after)
    and match shift.before {
      some(before) =>
        slot < changes.loaded.bindings.size and is_standing(changes.loaded, slot, selected, before)
      none => slot >= changes.loaded.bindings.size
    }
}

spec fn keeps_its_word(
  loaded: Keymap,
  slot: Slot,
  keymap: Keymap,
  id: Int,
  selected: Condition,
) -> Bool {
  opaque

  slot < loaded.bindings.size and every standing: Standing {
    is_standing(loaded, slot, selected, standing) == is_standing(keymap, id, selected, standing)
  }
}

fn shifts_in(
  changes: Changes,
  keymap: Keymap,
  before: [Conflict],
  after: [Conflict],
  selected: Condition,
) -> List<Shift> {
  proved require are_sides(changes, keymap, before, after)
  claim are_shifts(result, changes, keymap, selected)

  slots = changes.slots()
  old_rivals = conflicts.rivals_in(changes.loaded, before)
  rivals = conflicts.rivals_in(keymap, after)
  var shifts = List<Shift>()
  for id, slot in slots {
    invariant every done in 0..id {
      (any shift in shifts { shift.id == done })
        or keeps_its_word(changes.loaded, slots[done], keymap, done, selected)
    }

    // Solving every binding would take seconds.
    may_shift = changes.is_changed(slot)
      or old_rivals[slot].any(other => changes.is_changed(other))
      or rivals[id].any(other => changes.is_changed(slots[other]))
    if not may_shift {
      proof only_rivals_shift_it(changes, keymap, id, slot, selected)
      continue
    }

    shift = Shift {
      id,
      before: old_rivals.get(slot)
        .map(others => winners.standing_among(changes.loaded, slot, others, selected)),
      after: winners.standing_among(keymap, id, rivals[id], selected),
    }

    if shift.before != shift.after { shifts.push(shift) }
  }

  shifts
}

// They're the terms of the edited and new lines that no binding or rule in the files has.
pub spec fn are_slips(slips: [Question], changes: Changes) -> Bool {
  every term: Question {
    slips.has(term)
      == (not is_in_use(changes.loaded.bindings, changes.loaded.rules, term)
        and any slot in changes.in_force() {
          changes.is_changed(slot)
            and changes.binding_at(slot) is some(binding)
            and has_term(binding.condition, term)
        })
  }
}

fn slips_in(changes: Changes) -> List<Question> {
  claim are_slips(result, changes)

  typed = changes.slots().filter(slot => changes.is_changed(slot))
  changes.loaded.unused_terms(all_of(typed.filter_map(slot => changes.binding_at(slot)?.condition)))
}
