// What the Changes tab lists.
part of pages

pub fn change_entries(changes: [Change]) -> List<Entry> {
  changes.map(change => change_entry(change)).flat_map(entry => pieces_of(entry))
}

table sign_tone(sign: Sign) -> Tone {
  :place => :heading
  :minus => :bad
  :plus  => :good
}

fn change_entry(change: Change) -> Entry {
  lines = change.lines().map(((sign, text)) => Line { text, tone: sign_tone(sign) })
  Entry { lines, change: change.slot }
}
