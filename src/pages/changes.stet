// What the Changes tab lists.
part of pages

pub fn change_entries(changes: [Change]) -> List<Entry> {
  changes.map(change => change_entry(change)).flat_map(entry => pieces_of(entry))
}

fn change_entry(change: Change) -> Entry {
  var lines: List<Line> = [Line { text: change.source.text(), tone: :heading }]
  if change.before is some(line) { lines.push(Line { text: "- {line}", tone: :bad }) }
  if change.after is some(line) { lines.push(Line { text: "+ {line}", tone: :good }) }
  Entry { lines, change: change.slot }
}
