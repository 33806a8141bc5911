import random
import ./condition_text
import ./conflicts
import ./edited_files { EditedFiles }
import ./model { When, keymap_of }
import ./samples { Sample }

fn changes_to(text: Str) -> Changes { Changes.new(Frozen.of(keymap_of(text))) }

fn places_in(changes: Changes) -> List<Text> {
  changes.bindings().map(it => "{it.source.text()} {it.command} {it.priority}")
}

test "an edited binding keeps its place and priority, and new ones come last with no gaps" {
  var changes = changes_to("f1 -> a\npriority 5\nf2 -> b\nf3 -> c")
  for text in ["f4 -> d", "f5 -> e", "f6 -> f"] { changes.add(text) }
  changes.remove(0)
  changes.rewrite(1, "f7 -> g")
  changes.remove(3)
  changes.rewrite(4, "f8 -> h")
  expect places_in(changes) == ["a.keys:3 g 5", "a.keys:4 c 5", "new:1 e 0", "new:2 h 0"]
  expect changes.count() == 4
}

test "the file's text is no change, whatever spaces are at its ends, but any other text is" {
  var changes = changes_to("\tf1  -> a // why ")
  changes.rewrite(0, each("f1 -> a // why", "F1  -> a // why", "f1  -> a"))
  expect changes.count() == 1
  changes.rewrite(0, each("f1  -> a // why", "  f1  -> a // why\t"))
  expect changes.count() == 0
}

test "a line that's refused doesn't make its facts known" {
  var changes = changes_to("f1 -> a when dialog")
  expect changes.add("f2 -> b when typo and") fails _
  keymap = changes.loaded.with_bindings(changes.bindings(), changes.names)
  expect changes.count() == 0 and condition_text.list_facts(keymap.names) == "dialog"
}

// Two keymaps may number their words differently, so this spells them.
fn contents_of(keymap: Keymap) -> List<Text> {
  bindings = keymap.bindings.map(it => {
    terms = condition_text.list_terms(conditions.terms_in(it.condition), keymap.names)
    "{it.source.text()} {it.priority} {it.keys} {it.command} {terms} {it.written}"
  })

  unmatched = keymap.contexts.map(
    it => condition_text.list_terms(keymap.unused_terms(it.condition), keymap.names)
  )
  bindings + unmatched + [condition_text.list_facts(keymap.names)]
}

test "the bindings, the facts and what's unmatched are those of the edited files" (
  sample: Sample,
  context: When,
  seed: u64,
) {
  var files = EditedFiles.new(sample.application(), [context]), rng = random.new(seed)
  var changes = Changes.new(Frozen.of(files.load()))
  for _ in 0..12 {
    edited_files.make(files.take_step(edit rng), edit changes)
    keymap = changes.loaded.with_bindings(changes.bindings(), changes.names)
    expect contents_of(keymap) == contents_of(files.load())
    expect changes.count() == files.places.count(place => place.is_changed())
  }
}

test "the conflicts that are found again are those of the edited files, in their order" (
  sample: Sample,
  seed: u64,
) {
  var files = EditedFiles.new(sample.application()), rng = random.new(seed)
  var changes = Changes.new(Frozen.of(files.load()))
  known = conflicts.find_all(changes.loaded)
  for _ in 0..12 {
    edited_files.make(files.take_step(edit rng), edit changes)
    keymap = changes.loaded.with_bindings(changes.bindings(), changes.names)
    expect conflicts.find_again(keymap, changes.loaded, known, changes.kept())
      == conflicts.find_all(files.load())
  }
}
