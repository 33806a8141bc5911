test "the commands are listed in order, with whether each wins" {
  expect with_small_app().press("").contains("""
    dialog.cancel escape dialog always
    edit.duplicate ctrl+d selection sometimes
    image.transform
    """)
}

test "a search finds commands by all of its words, in any case" {
  screen = with_small_app().press("/ROW tab")
  expect screen.contains("1 of 5") and screen.contains("table.delete_row")

  var she = with_small_app()
  _ = she.press("/table{down}")
  expect ui.highlighted_text(she.frame()).contains("table.fill_down")
}

test "q is a letter while searching, and Esc clears the search" {
  expect with_small_app().press("/q").contains("No command matches.")
  expect with_small_app().press("/q{escape}").contains("5 of 5")
}

test "an edited or new binding has a star, and its page says so" {
  var she = with_file("f1 -> a\nf2 -> b\nf3 -> c")
  expect she.press("e2\r1bf4 -> d\r1")
    .contains("* a2 f1 always\nb f2 always\nc f3 always\n* d f4 always\n")
  expect she.press("\r").contains("a.keys:1, with priority 0\n* It's been edited here")
  expect she.press(page_of("d")).contains("new:1, with priority 0\n* It's new here")
  expect not she.press(page_of("b")).contains("*")
}
