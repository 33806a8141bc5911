// A page about a binding or a key.
part of view

table tone_style(tone: Tone) -> Style {
  :plain   => Style {}
  :heading => Style { color: :cyan, bold: true }
  :good    => Style { color: :green }
  :warning => Style { color: :yellow }
  :bad     => Style { color: :red }
  :muted   => muted
}

const label_columns = 18

fn opened_page(edit app: App, visit: Visit) {
  entries = visit.page.entries.flat_map(entry => pages.pieces_of(entry))
  ui.label(visit.page.title, style: Style { bold: true })

  // Each page of the trail has a list of its own, so that it doesn't start where another scrolled
  // to.
  row = ui.list("page {app.trail.size}", entries.size, visit.row, at => entry_rows(entries[at]))
  app.select_entry(row)

  if ui.is_pressed(:enter) and entries[row].link is some(subject) { app.open(subject) }
  if ui.is_pressed(:escape) or ui.is_pressed(:backspace) { app.go_back() }
  var keys: List<(Str, Str)> = [("↑↓", "move"), ("enter", "open a › line"), ("esc", "back")]
  match visit.subject {
    :binding(id) => {
      binding_keys(edit app, id)
      keys.extend(binding_hints)
    }
    :keys(sequence) => {
      add_key(edit app, sequence)
      keys.push(add_hint)
    }
  }

  hints(keys + [("q", "quit")])
}

fn entry_rows(entry: Entry) {
  for at, line in entry.lines {
    line_rows(line, has_link: at == 0 and entry.link is not none)
  }
}

fn line_rows(line: Line, has_link: Bool = false) {
  ui.row(gap: 1, padding: (if line.tone == :heading { 0 } else { 1 }, 0), () => {
    if line.label is some(label) {
      if line.is_unmatched {
        marked_label(label)
      } else {
        ui.text(label, width: :fixed(label_columns))
      }

      ui.label(if has_link { "›" } else { " " }, style: muted)
    }

    ui.text(line.text, style: tone_style(line.tone), width: :fill)
  })
}

// A name that wraps has the mark beside the answer too, since its end may be below the screen.
fn marked_label(name: Str) {
  width = tui.display_width(name)
  var runs: List<Run> = [Run { text: name }]
  if width > label_columns { runs.push(unmatched_mark) }

  // The mark pushes the answer along, so that it doesn't make a name wrap.
  columns = max(min(width, label_columns) + unmatched_mark.text.size, label_columns)
  ui.row(width: :fixed(columns), () => {
    ui.styled_text(runs, width: :at_most(label_columns))
    ui.styled_text([unmatched_mark], wraps: false)
  })
}
