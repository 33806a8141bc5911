import ../model { Sequence }

test "Enter opens a binding, a link leads to its rival, and Esc goes back" {
  var she = with_small_app()
  expect she.press("/dup\r").contains("edit.duplicate on ctrl+d\nWhen selection")
  expect she.press("{down.repeat(5)}\r")
    .contains("table.fill_down on ctrl+d\nWhen selection == table")
  _ = she.press(escape)
  expect ui.highlighted_text(she.frame()).contains("hidden by table.fill_down")
  expect she.press(escape).contains("Search: dup")
}

test "a sequence that's offered isn't cut in two, so that its start looks free" {
  rows = with_file("ctrl+shift+k ctrl+shift+b -> a").press("\r").lines()
  expect rows.first_where(row => row.ends_with("ctrl+shift+k")) is none
  expect rows.any(row => row.contains("ctrl+shift+k shift+b"))
}

test "each row of offers has only whole ones" (keys: Sequence, extra_columns: u8) {
  var she = with_file("{keys.text()} -> a", (80 + Int(extra_columns), 40))
  screen = she.press("\r")
  below = screen.cut_text("free in every selected context").1 else panic("there are no offers")
  shown = below.cut_text("─").0
    .lines()
    .flat_map(row => row.split_text("·").list())
    .map(part => "{part.trim()}")
  app = she.state.app
  expect shown.filter(part => part != "")
    == free_keys.free_near(app.keymap, app.keymap.bindings[0].keys, app.selected, 8)
      .map(offer => strokes.spell(offer))
}

// Opens a page on the smallest screen, and returns the words that moving down it never shows.
fn words_never_shown(text: Str, keys: Str) -> List<Text> {
  var she = with_file(text)
  var shown = she.press(keys)
  loop {
    row = she.state.app.trail[0].row
    shown.add(she.press(down))
    if she.state.app.trail[0].row == row { break }
  }

  she.state.app.trail[0].page.entries
    .flat_map(entry => entry.lines)
    .flat_map(line => line.text.words().map(word => "{word}"))
    .filter(word => not shown.contains(word))
}

fn modes(count: Size) -> Text {
  List.filled_by(count, n => "always team{n}.mode == view or team{n}.mode == edit\n").join("")
}

test "all of an example that's taller than the screen can be read" {
  expect words_never_shown("{modes(120)}f1 -> a\nf1 -> b", "\r") == []
}

test "moving down a page shows all of it, whichever part is long" (
  rules: u8,
  facts: u8,
  is_key_page: Bool,
) {
  condition = List.filled_by(Int(facts) + 1, n => "panel{n}.open").join(" or ")
  text = "{modes(rules)}ctrl+a -> a when {condition}\nctrl+a -> b when {condition.replace("open", "busy")}"
  expect words_never_shown(text, if is_key_page { "2 " } else { "\r" }) == []
}
