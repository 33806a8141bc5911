// Which conflicts have a row on the Clashes tab, for the selected contexts.
import ./conflicts { Conflict }
import ./keymap { Keymap }
import ./meetings { Meetings }
import ./selection { Selection }

pub spec fn stays(keymap: Keymap, row: Conflict, selected: Selection) -> Bool {
  conflicts.is_start_of(keymap, row.ahead, row.behind)
    or conflicts.can_meet_in(keymap, row.ahead, row.behind, selected.union)
}

pub spec fn are_narrowed(
  rows: [Conflict],
  keymap: Keymap,
  all: [Conflict],
  selected: Selection,
) -> Bool {
  opaque

  rows == all.filter(row => stays(keymap, row, selected))
}

// Leaves out the pairs that can't be active together in a selected context. A shortcut that starts
// a longer one stays, since it's always reported.
pub fn narrow(
  keymap: Keymap,
  all: Frozen<List<Conflict>>,
  selected: Selection,
) -> Frozen<List<Conflict>> {
  proved require conflicts.are_all(keymap, all.value)
  claim are_narrowed(result.value, keymap, all.value, selected)

  if selected.is_everything { return all }
  wanted = keymap.bindings.map(binding => binding.condition)
  var meetings = Meetings.new(wanted, selected, keymap.solver)
  var rows = List<Conflict>()
  for at, row in all.value {
    invariant rows == all.value[..at].filter(done => stays(keymap, done, selected))

    (a, b) = (row.ahead, row.behind)
    is_start = keymap.bindings[a].keys.size < keymap.bindings[b].keys.size
    is_shown = is_start or meetings.can_meet(a, b)
    prove is_shown == stays(keymap, row, selected)
    if is_shown { rows.push(row) }
  }

  Frozen.of(rows)
}
