// SPEC.md's rules, claimed of what's on the screen. They hold of every App, because of its claims,
// so no function has to repeat them.
part of app

pub proof fn the_clashes_tab_is_right(app: App, rows: Frozen<List<Conflict>>) {
  require app.showing == :clashes(rows)

  keymap = app.keymap.value

  // Bindings clash only if their conditions can be true together.
  claim every row in rows.value {
    row.is_clash == conflicts.can_meet(keymap, row.ahead, row.behind)
  }

  // A complete shortcut that is also the start of a longer one is always reported.
  claim every short in 0..keymap.bindings.size {
    every long in 0..keymap.bindings.size {
      if conflicts.is_start_of(keymap, short, long) { conflicts.lists(rows.value, short, long) }
    }
  }

  // Two bindings on the same keys have a row just if they can meet in a selected context.
  claim every a, first in keymap.bindings {
    every b, second in keymap.bindings {
      if a != b and first.keys == second.keys {
        (conflicts.lists(rows.value, a, b) or conflicts.lists(rows.value, b, a))
          == any situation: Situation {
            selection.is_selected(keymap.contexts, app.ticked, situation)
              and conflicts.are_both_active(keymap, a, b, situation)
          }
      }
    }
  }

  // Unticking every context brings back every row, in the same order.
  claim if app.ticked.is_empty() { rows.value == app.conflicts.value }

  conflicts.no_pair_is_missed(keymap, app.conflicts.value)
  prove rows.value == app.conflicts.filter(row => narrowing.stays(keymap, row, app.selected.value))
  prove every situation: Situation {
    holds(app.selected.union, situation)
      == selection.is_selected(keymap.contexts, app.ticked, situation)
  }
}

pub proof fn the_keyboard_is_right(app: App, board: Frozen<Board>) {
  require app.showing == :keys(board)

  // A key is called free just if it's unused in every selected context.
  claim board.usages.size == keyboard.keycaps.size and every at, usage in board.usages {
    (usage == :free) != selection.is_taken(app.keymap.value, app.ticked, app.explorer.keys_at(at))
  }
}

pub proof fn the_selection_is_right(app: App) {
  (named, selected) = (app.keymap.contexts, app.selected.contexts)
  claim app.selected.is_everything == app.ticked.is_empty()

  // The answers are for just the ticked contexts.
  claim every at, context in named {
    if app.ticked.has(at) { selected.has(context) }
  }

  claim app.ticked.is_empty() or every context in selected {
    any at in app.ticked { context == named[at] }
  }

  // With none ticked, a page's first answer is for every situation, and no other has its name.
  claim if app.ticked.is_empty() {
    (every situation: Situation { holds(selected[0].condition, situation) })
      and every context in selected[1..] { context.name != selected[0].name }
  }

  ticks_are_counted(named, app.ticked)
}

proof fn ticks_are_counted(contexts: [Context], ticked: Set<Size>) {
  require every at in ticked { at < contexts.size }
  claim selection.has_ticks(contexts, ticked) != ticked.is_empty()

  if not ticked.is_empty() { prove ticked.has(ticked.keys()[0]) }
}
