// Why only what involves a changed binding has to be worked out.
part of effects

proof fn unchanged_pairs_stay(changes: Changes, keymap: Keymap) {
  require changes.are_made_in(keymap)
  claim every ahead, a in changes.in_force() {
    every behind, b in changes.in_force() {
      if not changes.is_changed(a) and not changes.is_changed(b) {
        hides(keymap, ahead, behind) == hides(changes.loaded, a, b)
          and is_start_of(keymap, ahead, behind) == is_start_of(changes.loaded, a, b)
          and can_meet(keymap, ahead, behind) == can_meet(changes.loaded, a, b)
      }
    }
  }
}

proof fn an_unchanged_row_stays(
  changes: Changes,
  keymap: Keymap,
  after: [Conflict],
  row: Conflict,
) {
  require changes.are_made_in(keymap), conflicts.are_all(keymap, after)
  require is_real(changes.loaded, row), not has_change(row, changes)
  claim any now in after { in_slots(now, changes.in_force()) == row }

  slots = changes.in_force()
  if slots.find(row.ahead) is some(ahead) and slots.find(row.behind) is some(behind) {
    unchanged_pairs_stay(changes, keymap)
    prove conflicts.lists(after, ahead, behind)
  }
}

proof fn only_rivals_shift_it(
  changes: Changes,
  keymap: Keymap,
  id: BindingId,
  slot: Slot,
  selected: Condition,
) {
  require changes.are_made_in(keymap),
    changes.in_force().get(id) == slot,
    not changes.is_changed(slot)
  require every other in 0..changes.loaded.bindings.size {
    if hides(changes.loaded, other, slot) and can_meet(changes.loaded, other, slot) {
      not changes.is_changed(other)
    }
  }

  require every other, its_slot in changes.in_force() {
    if hides(keymap, other, id) and can_meet(keymap, other, id) { not changes.is_changed(its_slot) }
  }

  claim keeps_its_word(changes.loaded, slot, keymap, id, selected)

  unchanged_pairs_stay(changes, keymap)
  prove identical(keymap.bindings[id], changes.loaded.bindings[slot])
  prove every situation: Situation {
    if holds(keymap.rules, situation) and wins(changes.loaded, slot, situation) {
      wins(keymap, id, situation)
    }
  }

  prove every other in 0..changes.loaded.bindings.size {
    changes.is_changed(other) or changes.in_force().has(other)
  }

  prove every situation: Situation {
    if holds(keymap.rules, situation) and wins(keymap, id, situation) {
      wins(changes.loaded, slot, situation)
    }
  }
}
