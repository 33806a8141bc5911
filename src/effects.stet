// What the changes do all together, against the files as they were loaded.
import ./changes { Changes, Slot }
import ./conditions { Condition, Question, all_of }
import ./conflicts { Conflict }
import ./keymap { BindingId, Keymap }
import ./winners { Standing }

// A binding whose word under Wins has changed. A new one had none before.
pub data Shift { id: BindingId, before: Standing?, after: Standing }

// The gone rows have the ids of the loaded keymap, and the rest have those of the changed one.
pub data Effect {
  new_rows: List<Conflict>,
  gone_rows: List<Conflict>,
  shifts: List<Shift>,
  slips: List<Question>,
}

// `keymap` has the changes made. `after` has its conflicts, and `before` those of the loaded one.
pub spec fn are_sides(
  changes: Changes,
  keymap: Keymap,
  before: [Conflict],
  after: [Conflict],
) -> Bool {
  changes.are_made_in(keymap)
    and conflicts.are_all(changes.loaded, before)
    and conflicts.are_all(keymap, after)
}

// `selected` is true in the selected contexts.
pub fn effect_of(
  changes: Changes,
  keymap: Keymap,
  before: [Conflict],
  after: [Conflict],
  selected: Condition,
) -> Effect {
  proved require are_sides(changes, keymap, before, after)

  // There may be millions of rows, and one between two unchanged bindings stays as it is.
  slots = changes.slots()
  old_rows = before.filter(row => has_change(row, changes))
  rows = after.filter(row => has_change(in_slots(row, slots), changes))
  (were_listed, are_listed) = (Set.of(old_rows), Set.of(rows.map(row => in_slots(row, slots))))
  Effect {
    new_rows: rows.filter(row => not were_listed.has(in_slots(row, slots))),
    gone_rows: old_rows.filter(row => not are_listed.has(row)),
    shifts: shifts_in(changes, keymap, before, after, selected),
    slips: slips_in(changes, keymap),
  }
}

// With slots in place of ids, a row equals the loaded one that has the same two bindings, edited or
// not, in the same order and with the same word.
fn in_slots(conflict: Conflict, slots: [Slot]) -> Conflict {
  Conflict { ..conflict, ahead: slots[conflict.ahead], behind: slots[conflict.behind] }
}

fn has_change(row: Conflict, changes: Changes) -> Bool {
  changes.is_changed(row.ahead) or changes.is_changed(row.behind)
}

fn shifts_in(
  changes: Changes,
  keymap: Keymap,
  before: [Conflict],
  after: [Conflict],
  selected: Condition,
) -> List<Shift> {
  proved require are_sides(changes, keymap, before, after)

  slots = changes.slots()
  old_rivals = conflicts.rivals_in(changes.loaded, before)
  rivals = conflicts.rivals_in(keymap, after)
  var shifts = List<Shift>()
  for id, slot in slots {
    // Solving every binding would take seconds.
    may_shift = changes.is_changed(slot)
      or old_rivals[slot].any(other => changes.is_changed(other))
      or rivals[id].any(other => changes.is_changed(slots[other]))
    if not may_shift { continue }

    shift = Shift {
      id,
      before: old_rivals.get(slot)
        .map(others => winners.standing_among(changes.loaded, slot, others, selected)),
      after: winners.standing_among(keymap, id, rivals[id], selected),
    }

    if shift.before != shift.after { shifts.push(shift) }
  }

  shifts
}

fn slips_in(changes: Changes, keymap: Keymap) -> List<Question> {
  typed = keymap.bindings.filter(binding => binding.origin != :loaded)
  changes.loaded.unused_terms(all_of(typed.map(binding => binding.condition)))
}
