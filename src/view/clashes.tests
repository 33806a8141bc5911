import ../model { When }
import ../samples { Sample }

test "every clash and shared start is listed, if no tick rules one out" {
  (keys, facts) =
    each(("3", "selection is table"), ("4{down} 3", "selection is table, dialog is on"))
  screen = with_small_app().press(keys)
  expect screen.contains("Clashes (2)")
  expect screen.contains("ctrl+d table.fill_down hides edit.duplicate")
  expect screen.contains("ctrl+t image.transform starts table.delete_row ctrl+t d r")
  expect screen.contains("for example {facts}, and all else is off")
  expect with_small_app().press("3{down}\r").contains("table.delete_row on ctrl+t d r\nWhen")
}

test "with nothing ticked, the Clashes tab says that its rows are for every situation" {
  var she = with_demo()
  expect she.press("3").contains("\n13 rows, for every situation.\n")
  expect she.press("{ticking(1)}3").contains("\n10 of 13 rows, for the selected contexts.\n")
  expect with_file("f1 -> a\nf1 -> b").press("3").contains("\n1 row, for every situation.\n")
}

fn with_room_for_clashes(keymap: Keymap) -> Sitting {
  var she = with_keymap(keymap)
  she.session.resize((160, she.state.app.conflicts.size + 20))
  she
}

test "the Clashes tab has a row for each conflict, which says if it's a clash" (sample: Sample) {
  var she = with_room_for_clashes(sample.application().load())
  rows = she.press("3")
    .lines()
    .map(
      row => row.words()
        .filter(word => word.starts_with("command") or word is "hides" | "starts")
        .join(" ")
    )
    .filter(row => row.words().count() == 3)
  expect rows.first_items(she.state.app.conflicts.size) == she.state.app.conflicts.map(
    it => "command{it.ahead} {if it.is_clash { "hides" } else { "starts" }} command{it.behind}"
  )
}

const three_clashes = """
  context Table: selection == table and not dialog
  context Image: selection == image and not dialog
  context Dialog: dialog
  context Slip: selection == tabel and not dialog
  ctrl+d -> edit.duplicate when selection
  ctrl+d -> table.fill_down when selection == table
  ctrl+r -> edit.replace
  ctrl+r -> image.rotate when selection == image
  escape -> edit.deselect when selection
  escape -> dialog.cancel when dialog
  """

const fill_down_row = "ctrl+d table.fill_down hides edit.duplicate"
const rotate_row = "ctrl+r image.rotate hides edit.replace"
const cancel_row = "escape dialog.cancel hides edit.deselect"

fn clash_rows(screen: Str) -> List<Text> {
  below = screen.cut_text(" Longer keys\n").1 else return []
  below.cut_text("─").0.lines().filter(row => not row.is_empty()).map(row => "{row}")
}

test "the Clashes tab follows the ticks, and unticking brings back every row" {
  var she = with_file(three_clashes)
  at_first = she.press("3")
  expect clash_rows(at_first) == [fill_down_row, rotate_row, cancel_row]

  in_table = she.press("{ticking(0)}3")
  expect clash_rows(in_table) == [fill_down_row] and in_table.contains("Clashes (3)")
  expect in_table.contains("\n1 of 3 rows, for the selected contexts.\n")

  in_either = she.press("{ticking(1)}3")
  expect clash_rows(in_either) == [fill_down_row, rotate_row]
  expect in_either.contains("\n2 of 3 rows, for the selected contexts.\n")
  expect she.press(each("{ticking(0)}{ticking(1)}3", "4x3")) == at_first
}

test "the cursor stays in the narrowed list, and a page still has the clashes that it leaves out" {
  var she = with_file(three_clashes)
  expect clash_rows(she.press("3{end}{ticking(1)}3")) == [rotate_row]
  expect she.press("\r").contains("\nedit.replace on ctrl+r\n")
  expect she.press(page_of("edit.duplicate")).contains("Is outranked by › table.fill_down")
}

test "a row is left out unless one context has both of its bindings" {
  screen = with_file(three_clashes).press("{ticking(0)}ndialog and not selection\r3")
  expect clash_rows(screen) == [fill_down_row] and screen.contains("1 of 3 rows")
}

test "a slip that empties the list has the warning, and isn't taken for no clashes" {
  var she = with_file(three_clashes)
  screen = she.press("{ticking(3)}3")
  expect screen.contains("0 of 3 rows, for the selected contexts.\nNone is shown")
  expect screen.contains(warning_words) and not screen.contains("No bindings clash")
  expect she.press("\r") == screen
}

test "with no rows at all, a tick doesn't change what the tab says" {
  screen = with_file(misspelled).press("4 3")
  expect screen.contains("No bindings clash") and screen.contains(warning_words)
}

test "the narrowed list follows a change and an undo, and the new rows aren't narrowed" {
  var she = with_file(three_clashes)
  expect she.press("{ticking(0)}1bctrl+r -> image.reset when selection == image\r")
    .contains(counts(2, 0))
  expect she.press("3").contains("1 of 5 rows")
  expect she.press("{page_of("edit.duplicate")}d3")
    .contains("0 of 4 rows, for the selected contexts.\nNone is shown")

  undone = she.press("5u3")
  expect undone.contains("1 of 5 rows") and clash_rows(undone) == [fill_down_row]
}

const shared_starts = """
  context Dialog: dialog
  f1 -> short when not dialog
  f1 x -> meets when not dialog
  f1 y -> apart when dialog
  f2 -> a
  f2 -> b when not dialog
  """

test "a shortcut that starts a longer one keeps its row and its word, whatever is ticked" {
  screen = with_file(shared_starts).press("4 3")
  expect clash_rows(screen) == ["f1 short hides meets f1 x", "f1 short starts apart f1 y"]
  expect screen.contains("2 of 3 rows")
}

test "the cursor and its row are in view when a long list gets short" {
  lines = List.filled_by(30, n => "f1 -> c{n} when {if n < 3 { "a" } else { "not a" }}")
  var she = with_file("context A: a\n{lines.join("\n")}")
  _ = she.press("3{end}")
  expect clash_rows(she.press("4 3")) == ["f1 c1 hides c0", "f1 c2 hides c0", "f1 c2 hides c1"]
  expect she.press("\r").contains("\nc1 on f1\n")
}

test "the Clashes tab has the rows that the model keeps for the ticks, in the order of them all" (
  sample: Sample,
  choices: Choices,
) {
  set_time_limit(120s)
  application = sample.application()
  possible = choices.filter(choice => not application.possible([choice.0]).is_empty())
  var she = with_room_for_clashes(application.load(possible.map(choice => choice.0)))
  at_first = she.press("3")
  every_row = clash_rows(at_first)

  var ticked = List<When>()
  for at, (context, is_ticked) in possible {
    if not is_ticked { continue }
    ticked.push(context)
    (lines, worlds) = (application.bindings(), application.worlds_in(ticked))
    expected = every_row.filter(row => {
      pair = row.words().filter_map(word => word.strip_prefix("command")?.to_int())
      model.is_shown(lines[pair[0]], lines[pair[1]], worlds)
    })

    screen = she.press("{ticking(at)}3")
    expect clash_rows(screen) == expected
    expect every_row.is_empty() or screen.contains("\n{expected.size} of {every_row.size} row")
  }

  expect she.press("4x3") == at_first
}

test "an example begins with the facts that the clash depends on, and still has the rest" {
  rules = List.filled_by(12, n => "always app{n}.mode == a or app{n}.mode == b\n").join("")
  text = "{rules}ctrl+d -> x when selection == table\nctrl+d -> y when selection and zoomed"
  expect with_file(text)
    .press("3")
    .contains("for example selection is table, zoomed is on, app0.mode is")

  page = with_file(text).press("\r").words().list().join(" ")
  expect page.contains("for example selection is table, zoomed is on, app0.mode is")
  for n in 0..12 { expect page.contains(", app{n}.mode is ") }
}

// Returns what's below the list, on one line.
fn below_the_list(screen: Str) -> Text {
  screen.split_text("─\n").list()[2].trim_chars("\n").replace("\n", " ")
}

test "the example is a situation in a ticked context, but a page's is from anywhere" {
  var she = with_file(three_clashes)
  screen = she.press("{ticking(2)}3")
  expect screen.contains("3 of 3 rows")
  expect below_the_list(screen).contains(
    "for example selection is table, dialog is on, and all else is off There table.fill_down runs"
  )
  expect she.press("\r").contains("for example selection is table, and all else is off")
}

test "one ticked context that's an `or` narrows the list, and gives the example" {
  screen = with_file("""
    context Either: not a or not b
    f1 -> w when a
    f1 -> x when b
    f2 -> y when a
    f2 -> z
    """)
    .press("4 3")
  expect screen.contains("\n1 of 2 rows, for the selected contexts.\n")
  expect clash_rows(screen) == ["f2 z hides y"]
  expect below_the_list(screen).contains("for example a is on, and all else is off")
}

test "a third binding that hides both in the ticked contexts isn't said to do so everywhere" {
  text = "context Dialog: dialog\nf1 -> a\nf1 -> b\nf1 -> c when dialog"
  expect below_the_list(with_file(text).press("3")).contains("There b runs")
  expect below_the_list(with_file(text).press("4 3")).contains(
    "dialog is on, and all else is off Wherever they meet in the selected contexts, a third binding hides both."
  )
}

test "a shared start that no ticked context has says why it's listed, and has no example" {
  var she = with_file(shared_starts)
  screen = she.press("4 3")
  expect not screen.contains("for example")
    and below_the_list(screen).contains(
      "They meet only outside the selected contexts, but a shortcut that starts a longer one is always listed."
    )
  expect below_the_list(she.press(down))
    .contains("They're never active together, so neither hides the other.")
}

test "an example can have a typed context's fact that no file has any more" {
  var she = with_file("f1 -> a\nf1 -> b")
  screen = she.press("bf2 -> c when zoomed\r4nzoomed\r5u3")
  expect screen.contains("for example zoomed is on, and all else is off")
  expect screen.contains(warning_words)
}
