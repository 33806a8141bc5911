// What the Changes tab lists.
part of pages

pub data Report { effect: Effect, entries: List<Entry> }

// `keymap` has the changes made. `after` has its conflicts, and `before` those of the loaded one.
pub fn report_for(
  changes: Changes,
  keymap: Keymap,
  before: [Conflict],
  after: [Conflict],
  selected: Selection,
) -> Report {
  proved require effects.are_sides(changes, keymap, before, after)

  effect = effects.effect_of(changes, keymap, before, after, selected.union)
  Report { entries: change_entries(changes, keymap, effect), effect }
}

// Returns the position of the slot's change, or if it has none, of one beside it.
pub fn Report.row_for(self, slot: Slot) -> Size {
  @entries.find_where(entry => entry.change is some(at) and at >= slot)
    else @entries.find_last_where(entry => entry.change is not none)
    else 0
}

// The entries are already in pieces.
fn change_entries(changes: Changes, keymap: Keymap, effect: Effect) -> List<Entry> {
  if changes.count() == 0 { return [] }

  var page = Page { title: "", entries: changes.list().map(change => change_entry(change)) }
  if not effect.slips.is_empty() {
    page.add_heading("Possible slips, which no binding or rule in the files has")
  }

  for term in effect.slips {
    page.add(Line { text: condition_text.list_terms([term], keymap.names), tone: :warning })
  }

  if not effect.new_rows.is_empty() { page.add_heading("New on the Clashes tab") }
  for row in effect.new_rows { page.add(row_line(row, keymap, :bad), :binding(row.behind)) }

  if not effect.gone_rows.is_empty() { page.add_heading("Gone from the Clashes tab") }
  for row in effect.gone_rows { page.add(row_line(row, changes.loaded, :good)) }

  page.add_heading("Wins, in the selected contexts")
  if effect.shifts.is_empty() {
    page.add(Line { text: "No binding's word changes.", tone: :muted })
  }

  for shift in effect.shifts { page.add(shift_line(shift, keymap.bindings[shift.id])) }

  page.entries.flat_map(entry => pieces_of(entry))
}

table sign_tone(sign: Sign) -> Tone {
  :place => :heading
  :minus => :bad
  :plus  => :good
}

fn change_entry(change: Change) -> Entry {
  lines = change.lines().map(((sign, text)) => Line { text, tone: sign_tone(sign) })
  Entry { lines, change: change.slot }
}

fn row_line(row: Conflict, keymap: Keymap, tone: Tone) -> Line {
  (ahead, behind) = (keymap.bindings[row.ahead], keymap.bindings[row.behind])
  word = if row.is_clash { "hides" } else { "starts" }
  longer_keys = if ahead.keys == behind.keys { "" } else { " on {spell(behind.keys)}" }
  Line {
    label: spell(ahead.keys),
    text: "{ahead.command} {word} {behind.command}{longer_keys}",
    tone,
  }
}

pub table word_under_wins(standing: Standing) -> Str {
  :inactive         => "inactive"
  :always_wins      => "always"
  :sometimes_hidden => "sometimes"
  :always_hidden    => "never"
}

fn shift_line(shift: Shift, binding: Binding) -> Line {
  now = word_under_wins(shift.after)
  words = match shift.before {
    some(before) => "goes from {word_under_wins(before)} to {now}"
    none => "is new: {now}"
  }

  Line { label: spell(binding.keys), text: "{binding.command} {words} ({binding.source.text()})" }
}
