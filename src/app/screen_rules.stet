// SPEC.md's rules, claimed of what's on the screen. They hold of every App, because of its claims,
// so no function has to repeat them.
part of app

pub proof fn the_clashes_tab_is_right(app: App, rows: Frozen<List<Conflict>>) {
  require app.shown_conflicts == rows

  keymap = app.keymap.value

  // Bindings clash only if their conditions can be true together.
  claim every row in rows.value {
    row.is_clash == conflicts.can_meet(keymap, row.ahead, row.behind)
  }

  // A complete shortcut that is also the start of a longer one is always reported.
  claim every short in 0..keymap.bindings.size {
    every long in 0..keymap.bindings.size {
      if conflicts.is_start_of(keymap, short, long) { conflicts.lists(rows.value, short, long) }
    }
  }

  // Two bindings on the same keys have a row just if they can meet in a selected context.
  claim every a, first in keymap.bindings {
    every b, second in keymap.bindings {
      if a != b and first.keys == second.keys {
        (conflicts.lists(rows.value, a, b) or conflicts.lists(rows.value, b, a))
          == can_meet_in_selected(keymap, app.ticked, a, b)
      }
    }
  }

  // Unticking every context brings back every row, in the same order.
  claim if app.ticked.is_empty() { rows.value == app.conflicts.value }

  conflicts.no_pair_is_missed(keymap, app.conflicts.value)
}
