import random
import ./condition_text
import ./edited_files { EditedFiles }
import ./model { When }
import ./samples { Sample }

table word_for(standing: Standing?) -> Str {
  none                    => "new"
  some(:inactive)         => "inactive"
  some(:always_wins)      => "always"
  some(:sometimes_hidden) => "sometimes"
  some(:always_hidden)    => "never"
}

fn row_text(keymap: Keymap, row: Conflict) -> Text {
  (ahead, behind) = (keymap.bindings[row.ahead].source, keymap.bindings[row.behind].source)
  "{ahead.text()} {if row.is_clash { "hides" } else { "starts" }} {behind.text()}"
}

test "the effect is what the model finds, in every situation or in a context" (
  sample: Sample,
  context: When,
  seed: u64,
) {
  var files = EditedFiles.new(sample.application(), [context]), rng = random.new(seed)
  var changes = Changes.new(Frozen.of(files.load()))
  before = conflicts.find_all(changes.loaded)
  (selected, worlds) = if seed % 2 == 0 and changes.loaded.contexts is [only] {
    (only.condition, files.application.worlds_in([context]))
  } else {
    (conditions.anywhere(), files.application.worlds())
  }

  for _ in 0..8 {
    edited_files.make(files.take_step(edit rng), edit changes)
    keymap = changes.loaded.with_bindings(changes.bindings(), changes.names)
    effect = effect_of(changes, keymap, before, conflicts.find_all(keymap), selected)

    (new_rows, gone_rows) = files.new_and_gone_rows()
    expect effect.new_rows.map(row => row_text(keymap, row)).sorted() == new_rows
    expect effect.gone_rows.map(row => row_text(changes.loaded, row)).sorted() == gone_rows
    expect effect.shifts.map(
      it => "{keymap.bindings[it.id].source.text()} {word_for(it.before)} {word_for(it.after)}"
    ) == files.shifts_in(worlds)
    expect effect.slips.map(term => condition_text.list_terms([term], keymap.names))
      == files.slips()
  }
}
