// What the changes do all together, against the files as they were loaded.
import ./changes { Changes, Slot }
import ./conditions { Condition, Question, all_of }
import ./conflicts { Conflict }
import ./keymap { BindingId, Keymap }
import ./winners { Standing }

// A binding whose word under Wins has changed. A new one had none before.
pub data Shift { id: BindingId, before: Standing?, after: Standing }

// The gone rows have the ids of the loaded keymap, and the rest have those of the changed one.
pub data Effect {
  new_rows: List<Conflict>,
  gone_rows: List<Conflict>,
  shifts: List<Shift>,
  slips: List<Question>,
}

// `before` has the conflicts of the loaded keymap, and `after` those of `keymap`, which has the
// changes made. `selected` is true in the selected contexts.
pub fn effect_of(
  changes: Changes,
  keymap: Keymap,
  before: [Conflict],
  after: [Conflict],
  selected: Condition,
) -> Effect {
  slots = changes.slots()
  now = after.map(conflict => in_slots(conflict, slots))
  (rows_before, rows_now) = (Set.of(before), Set.of(now))
  Effect {
    new_rows: after.filter(conflict => not rows_before.has(in_slots(conflict, slots))),
    gone_rows: before.filter(conflict => not rows_now.has(conflict)),
    shifts: shifts_in(changes, keymap, hidden_by_changes(changes, before + now), selected),
    slips: slips_in(changes, keymap),
  }
}

// With slots in place of ids, a row equals the loaded one that has the same two bindings, edited or
// not, in the same order and with the same word.
fn in_slots(conflict: Conflict, slots: [Slot]) -> Conflict {
  Conflict { ..conflict, ahead: slots[conflict.ahead], behind: slots[conflict.behind] }
}

fn hidden_by_changes(changes: Changes, rows: [Conflict]) -> Set<Slot> {
  Set.of(rows.filter(row => row.is_clash and changes.is_changed(row.ahead)).map(row => row.behind))
}

// Solving every binding would take seconds. One that's unchanged can only shift if it's among
// `hidden`, which a changed one hides now or did before.
fn shifts_in(
  changes: Changes,
  keymap: Keymap,
  hidden: Set<Slot>,
  selected: Condition,
) -> List<Shift> {
  var shifts = List<Shift>()
  for id, slot in changes.slots() {
    if not changes.is_changed(slot) and not hidden.has(slot) { continue }
    before: Standing? = if slot < changes.loaded.bindings.size {
      winners.standing(changes.loaded, slot, selected)
    } else {
      none
    }

    after = winners.standing(keymap, id, selected)
    if before != after { shifts.push(Shift { id, before, after }) }
  }

  shifts
}

fn slips_in(changes: Changes, keymap: Keymap) -> List<Question> {
  typed = keymap.bindings.filter(binding => binding.origin != :loaded)
  changes.loaded.unused_terms(all_of(typed.map(binding => binding.condition)))
}
