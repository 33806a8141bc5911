import ../binding_files
import ../model { Sequence, When }
import ../samples { Sample }

test "ticking contexts narrows the answers, and unticking them all widens them again" {
  screen = with_small_app().press("4 1")
  expect screen.contains("Selected contexts: Table")
  expect screen.contains(
    "dialog.cancel escape dialog inactive\nedit.duplicate ctrl+d selection never"
  )
  expect with_small_app().press("4 {down} 1").contains("Selected contexts: Table, Dialog")
  expect with_small_app().press(each("4  1", "4 {down} x1")) == with_small_app().press("")
}

test "Enter ticks and unticks a context too" {
  var she = with_demo()
  expect she.press("4{down}\r").lines()[1] == "Selected contexts: Table selected"
  expect she.press("\r").lines()[1] == "Selected contexts: all"
}

test "a context can be typed, and is ticked at once" {
  var she = with_small_app()
  expect she.press("4nselection == image\r").contains("[x] selection == image")
  expect she.press("1").contains("edit.duplicate ctrl+d selection always")
  expect with_small_app().press("4ndialog{escape}") == with_small_app().press("4")
}

test "a typed context that's misspelled or impossible is refused" {
  (typed, reason) = each(
    ("table", "no file has the fact 'table'"),
    ("selection == tabel", "no file gives selection the value 'tabel'"),
    ("dialog and not dialog", "this context can never happen"),
  )
  var she = with_small_app()
  expect she.press("4").contains("Facts: dialog, selection (image, table)")
  expect she.press("n{typed}\r").contains(reason)
}

test "a typed context can't have a name that stands for every situation, whether or not it's a fact" {
  name = each("Anywhere", "all")
  screen = with_file(each("f1 -> a", "f1 -> a when {name}")).press("4n {name} \r")
  expect screen.contains("'{name}' can't name a context, since it stands for every")
  expect not screen.contains("[x]")
}

test "a fact with such a name can be typed in parentheses" {
  expect with_file("f1 -> a when all").press("4n(all)\r").lines()[1] == "Selected contexts: (all)"
}

fn can_be_named(name: Str) -> Bool {
  file = file_lines.BindingFile { name: "a.keys", text: "context {name} : dialog" }
  _ = binding_files.parse([file]) catch _ { return false }
  true
}

test "the names that are refused are just those that the screen has for every situation" {
  rows = with_file("").press("2").lines().map(row => "{row}")
  ticked = rows[1].trim_prefix("Selected contexts: ")
  label = rows.first_where(row => row.ends_with(" free"))?.trim_suffix(" free") else panic("no row")
  for name in [ticked, label] {
    expect not can_be_named(name)
    swapped = if name == name.lower_ascii() { name.upper_ascii() } else { name.lower_ascii() }
    expect can_be_named(swapped) and can_be_named("{name} dialogs") and can_be_named(name[1..])
  }
}

fn marked_rows(screen: Str) -> List<Text> {
  screen.lines().filter_map(row => {
    (name, rest) = row.cut_text(" ?")
    rest.map(_ => "{name}")
  })
}

test "the demo's contexts are unmatched only while a team's file is left out" {
  alone = demo_keymap(name => name == "app.keys")
  expect marked_rows(with_keymap(alone).press("4")) == ["[ ] Table selected", "[ ] Image selected"]
  expect alone.contexts.map(
    it => condition_text.list_terms(alone.unused_terms(it.condition), alone.names)
  ) == ["", "selection == table", "selection == image", "", ""]

  var whole = with_demo()
  expect marked_rows(whole.press("4")) == [] and whole.state.app.conflicts.size == 13
}

test "a misspelled context has a mark on the Contexts tab, and once it's ticked, above it" {
  expect with_file(misspelled).press("4").contains("[ ] Table ? selection == tabel")
  expect with_file(misspelled).press("4 ").contains("Selected contexts: Table ?\n")
}

test "a name that's cut short keeps its mark" {
  name = "{each("n", "表").repeat(each(1..=64))}"
  screen = with_file("context {name}: typo\ncontext Next: a\nf1 -> a when a").press("4 {down} ")
  expect screen.lines()[1].count("?") == 1 and screen.contains(" ? typo\n[x] Next a\n")
}

const two_slips = """
  f1 -> help when dialog != find
  context A: dialog
  context B: dialog == find
  context C: not dailog
  context D: dailog and dialog == open
  """

test "only bindings and rules can match a context's facts and comparisons" {
  expect with_file(two_slips).press("4ndialog == open\r").contains("""
    [ ] A dialog
    [ ] B dialog == find
    [ ] C ? not dailog
    [ ] D ? dailog and dialog == open
    [x] dialog == open ? dialog == open
    """)
}

test "the Contexts tab says what's unmatched in the context under the cursor, and where" {
  expect with_file(misspelled)
    .press("4")
    .contains("\nUnmatched at a.keys:1. No binding or rule has: selection == tabel\nFacts: ")
  expect not with_file(two_slips).press(each("4", "4{down}")).contains("Unmatched")
  expect with_file(two_slips)
    .press("4{down.repeat(2)}")
    .contains("\nUnmatched at a.keys:4. No binding or rule has: dailog\n")
  expect with_file(two_slips)
    .press("4{down.repeat(3)}")
    .contains("\nUnmatched at a.keys:5. No binding or rule has: dailog, dialog == open\n")
  expect with_file(two_slips)
    .press("4ndialog == open\r")
    .contains("\nUnmatched. No binding or rule has: dialog == open\n")
}

test "what's named is what the model finds unmatched, in a file's context or a typed one" (
  sample: Sample,
  context: When,
) {
  application = sample.application()
  if application.possible([context]).is_empty() { return }
  var she = with_keymap(application.load([context, every_value()]), (200, 24))
  terms = application.unmatched_in(context).join(", ")
  for (keys, place) in [("4", " at contexts.keys:1"), ("n{context.text()}\r", "")] {
    details = she.press(keys).lines().filter(row => row.starts_with("Unmatched")).join("")
    expect details
      == if terms.is_empty() { "" } else { "Unmatched{place}. No binding or rule has: {terms}" }
  }
}

test "each unmatched fact can be brought into view, however many there are" {
  facts = List.filled_by(each(1, 50, 200), n => "panel{n}.open")
  var she = with_file("context Many: {facts.join(" or ")}\ncontext Next: a"), shown = ""
  for keys in ["4"] + List.filled(40, "{right}") {
    screen = she.press(keys)
    expect screen.contains("Many ?") and screen.contains("q quit")
    shown.add(screen.split_text("─\n").list()[2].cut_text("Facts:").0)
  }

  expect facts.filter(fact => not shown.contains(fact)) == []
  expect she.press(down).contains("Unmatched at a.keys:2.")
}

test "a key that's free in a misspelled context has the mark, or the warning too if it's ticked" {
  unticked = with_file(misspelled).press("2{ctrl('d')}")
  expect unticked.contains("A complete shortcut.") and unticked.contains("\nTable ? free\n")
  expect not unticked.contains(warning_words)

  ticked = with_file(misspelled).press("4 2{ctrl('d')}")
  expect ticked.contains("Free in every selected context.") and ticked.contains(warning_words)
}

test "once the context is corrected, there's no mark or warning" {
  corrected = misspelled.replace("tabel", "table")
  screen = with_file(corrected).press(each("4 ", "4 1", "4 1\r", "4 2{ctrl('d')} "))
  expect not screen.contains("?") and not screen.contains("unmatched")
  expect with_file(corrected).press("4 2{ctrl('d')}").contains("\nTable table.fill_down when")
}

// Checks each row that begins with a context's name, and that no other row calls a key free.
fn expect_marks(screen: Str, is_unmatched: [Bool]) {
  for row in screen.lines() {
    words = row.trim_prefix("[ ]").trim_prefix("[x]").words().list()
    if words.first()?.strip_prefix("C")?.to_int() is some(at) {
      expect words.has("?") == is_unmatched[at]
    } else if words.last() == "free" {
      expect words == ["Anywhere", "free"]
    }
  }
}

test "just the unmatched contexts have a mark, and just their ticks bring the warning" (
  sample: Sample,
  choices: Choices,
  extra_words: u8,
  keys: Sequence,
) {
  application = sample.application()
  possible = choices.filter(choice => not application.possible([choice.0]).is_empty())
  is_unmatched = possible.map(choice => not application.unmatched_in(choice.0).is_empty())
  needs_warning = possible.any(it => it.1 and not application.unmatched_in(it.0).is_empty())

  suffix = " word".repeat(extra_words % 16)
  var she = with_keymap(application.load(possible.map(choice => choice.0), suffix))
  ticks = possible.map(choice => if choice.1 { " {down}" } else { down }).join("")
  expect_marks(she.press("4{ticks}"), is_unmatched)

  // Each of the first three tabs, and each way to open a page.
  for opening in ["1", "1\r", "2/{keys.text()}\r", "2 ", "3", "3\r"] {
    for typed in [opening, page_down, page_down] {
      screen = she.press(typed)
      expect_marks(screen, is_unmatched)
      expect screen.contains(warning_words) == needs_warning
    }
  }
}

test "the warning shows however many contexts are ticked, and goes with the unmatched one" {
  contexts = List.filled_by(40, n => {
    "context A context with a rather long name, number {n}: {if n == 39 { "dailog" } else { "dialog" }}"
  })

  text = "{contexts.join("\n")}\nf1 -> help when dialog"
  tick_all = "4{" {down}".repeat(40)}"
  opening = each("1", "1\r", "1\r{page_down.repeat(9)}", "2", "2/", "2 ")
  expect with_file(text).press(tick_all + opening).contains(warning_words)
  expect with_file(text).press(tick_all).contains("… ? dailog\n")
  expect not with_file(text).press("{tick_all} {opening}").contains("unmatched")
}

test "on a page, the mark follows the whole name, and is on the answer's row too" {
  expect with_file(misspelled)
    .press("4nselection == tabel\r2")
    .contains("\nselection == tabel ? free\n")
  expect with_file("context A table in the side panel: typo")
    .press("2")
    .contains("\nA table in the ? free\nside panel ?\n")
}

test "an answer that's shown in pieces keeps its mark" {
  condition = List.filled_by(60, n => "panel{n}.open").join(" or ")
  screen = with_file("context Slip: typo\nctrl+a -> a when {condition}").press("2 {down.repeat(6)}")
  expect screen.contains("\nSlip ? › a when panel0.open") and screen.count("?") == 1
}
