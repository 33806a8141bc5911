// The keyboard, on which sequences are explored a stroke at a time.
part of view

// The marks tell the keys apart on a terminal with no colors.
table usage_look(usage: Usage) -> (Str, Str, Style) {
  :free      => (" ", "free", Style { color: :green })
  :bound     => ("•", "bound", Style { bold: true })
  :conflict  => ("!", "conflict", Style { color: :red, bold: true })
  :leads_on  => ("›", "leads on", Style { color: :cyan, bold: true })
  :cut_short => ("×", "start is bound", Style { color: :yellow })
}

table toggle_key(modifier: Modifier) -> Char {
  :ctrl  => 'c'
  :alt   => 'a'
  :shift => 's'
  :cmd   => 'm'
}

fn keys_tab(edit app: App, board: Frozen<Board>) {
  sequence_line(app.explorer)
  ui.canvas(
    height: :fixed(keyboard.row_count),
    (edit frame) => draw_keyboard(edit frame, app.explorer.cursor, board.usages),
  )
  legend()
  ui.label(layer_counts(board.in_use), style: muted)
  ui.separator()
  if app.explorer.could_be is some(other) {
    keys = strokes.spell(app.explorer.path + [other])
    ui.text(
      "You may have pressed {keys}, which you can spell after /.",
      style: tone_style(:warning),
    )
  }

  // The list is named after the keys, so that it starts at the top for other keys.
  entries = board.preview.entries
  ui.scroll_list(board.preview.title, entries.size, takes_focus: false, at => {
    for line in entries[at].lines { line_rows(line) }
  })

  keyboard_keys(edit app)
  hints([
    ("←↑↓→", "move"),
    ("enter", "in"),
    ("esc", "out"),
    ("space", "open"),
    ("n p", "in use"),
    ("/", "type"),
    ("pgdn", "more"),
    ("q", "quit"),
  ])
}

fn sequence_line(explorer: Explorer) {
  ui.row(gap: 2, () => {
    ui.label(
      strokes.spell(explorer.keys()),
      style: Style { ..keys_style, bold: true },
      width: :fill,
    )
    for modifier in Modifier.all {
      is_held = explorer.cursor.modifiers.has(modifier)
      ui.styled_text(
        [
          Run { text: "{toggle_key(modifier)} ", style: Style { bold: true } },
          Run { text: modifier.name, style: if is_held { Style { reverse: true } } else { muted } },
        ],
        wraps: false,
      )
    }

    // The last row has no room for this.
    ui.styled_text(hint_runs([add_hint]), wraps: false)
  })
}

fn draw_keyboard(edit frame: tui.Frame, cursor: Stroke, usages: [Usage]) {
  for at, keycap in keyboard.keycaps {
    (mark, _, style) = usage_look(usages[at])
    frame.put(keycap.column, keycap.row, " {keycap.label}{mark}", Style {
      ..style,
      reverse: keycap.key == cursor.key,
    })
  }
}

fn legend() {
  ui.styled_text(
    Usage.all.map(usage => {
      (mark, meaning, style) = usage_look(usage)
      Run { text: "{if usage == :free { "unmarked" } else { mark }} {meaning}   ", style }
    }),
    wraps: false,
  )
}

// Says which modifiers have keys in use, since the keyboard shows one set of them at a time.
fn layer_counts(in_use: [Stroke]) -> Text {
  if in_use.is_empty() { return "In use: nothing" }
  layers = in_use.chunks_by(stroke => stroke.modifiers).map(layer => {
    name = layer[0].modifiers.text()
    "{layer.size} {if name.is_empty() { "plain" } else { name.trim_suffix("+") }}"
  })

  "In use: {layers.join(", ")}"
}

fn keyboard_keys(edit app: App) {
  if ui.is_pressed(:left) { app.explore(:move(:left)) }
  if ui.is_pressed(:right) { app.explore(:move(:right)) }
  if ui.is_pressed(:up) { app.explore(:move(:up)) }
  if ui.is_pressed(:down) { app.explore(:move(:down)) }
  for modifier in Modifier.all {
    if ui.is_pressed(:char(toggle_key(modifier))) { app.explore(:toggle(modifier)) }
  }

  if ui.is_pressed(:char('n')) { app.explore(:skip(is_forward: true)) }
  if ui.is_pressed(:char('p')) { app.explore(:skip(is_forward: false)) }
  if ui.is_pressed(:enter) { app.explore(:descend) }
  if ui.is_pressed(:escape) or ui.is_pressed(:backspace) { app.explore(:ascend) }
  if ui.is_pressed(:char(' ')) { app.open(:keys(app.explorer.keys())) }
  if ui.is_pressed(:char('/')) { app.prompt = Prompt { purpose: :go_to_keys } }
  add_key(edit app, app.explorer.keys())

  // Any key that has no job here is one that the designer is asking about.
  ui.on_event(event => {
    :key(key, mods) = event else return false
    if is_reserved(key, mods) { return false }
    stroke = pressed.stroke_of(key, mods) else return false
    app.explore(:point_at(stroke, could_be: pressed.other_stroke_of(key, mods)))
    true
  })
}

// Plain characters are the program's own commands, and Ctrl-C still quits.
fn is_reserved(key: tui.Key, mods: tui.Mods) -> Bool {
  (key is :char(_) and mods is :plain | :shift) or (key == :char('c') and mods == :ctrl)
}
