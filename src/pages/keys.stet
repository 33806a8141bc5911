// The page about a sequence of keys.
part of pages

table usage_line(usage: Usage) -> Line {
  :free      => Line { text: "Free in every selected context.", tone: :good }
  :bound     => Line { text: "A complete shortcut." }
  :conflict  => Line { text: "A complete shortcut that conflicts with another.", tone: :bad }
  :leads_on  => Line { text: "The start of longer shortcuts." }
  :cut_short => Line { text: "Not free, since it starts with a complete shortcut.", tone: :warning }
}

// Says how the keys are used. A shortcut that starts a longer one gets a warning too, even if it's
// free in the selected contexts.
fn summary(keys: [Stroke], sources: Sources) -> List<Entry> {
  claim result.first() is some(entry)
    and entry.lines == [usage_line(free_keys.usage(sources.keymap, keys, sources.selected))]
  claim (result is [_, warning] and warning.lines is [line] and line.tone == :bad)
    == free_keys.is_shared_start(sources.keymap, keys)

  keymap = sources.keymap
  usage = Entry { lines: [usage_line(free_keys.usage(keymap, keys, sources.selected))] }
  overlaps = keymap.overlaps_of(keys)
  if not overlaps.has_shared_start() { return [usage] }

  longer = overlaps.longer.size.with_noun("longer shortcut", "longer shortcuts")
  text = "It's bound by itself, and is also the start of {longer}."
  [usage, Entry { lines: [Line { text, tone: :bad }] }]
}

fn keys_page(keys: [Stroke], sources: Sources) -> Page {
  claim summary(keys, sources).is_prefix_of(result.entries)

  keymap = sources.keymap
  overlaps = keymap.overlaps_of(keys)
  shorter = ranked(overlaps.shorter, keymap)
  exact = ranked(overlaps.exact, keymap)
  longer = ranked(overlaps.longer, keymap)

  var page = Page { title: spell(keys), entries: summary(keys, sources) }
  page.add_heading("What wins")
  complete = shorter + exact
  for context in sources.selected.contexts {
    page.add_answer(context, keymap, outcomes_in(context, keys, complete, longer, keymap))
  }

  page.add_bindings("On these keys, in any context", exact, keymap)
  page.add_bindings("On a start of these keys, in any context", shorter, keymap)
  page.add_bindings("On longer sequences, in any context", longer, keymap)
  page.add_free_nearby(keys, sources)
  page
}

// Sorts each binding before those that it would hide.
fn ranked(ids: [BindingId], keymap: Keymap) -> List<BindingId> {
  ids.sorted_by(id => (keymap.bindings[id].keys.size, -i128(keymap.bindings[id].priority), -id))
}

// Lists all that pressing the keys can do in a context. The first line that applies is what
// happens.
fn outcomes_in(
  context: Context,
  keys: [Stroke],
  complete: [BindingId],
  longer: [BindingId],
  keymap: Keymap,
) -> List<(Line, Subject?)> {
  // Only the word "free" is shown as good.
  claim (any (line, _) in result { line.tone == :good })
    == free_keys.is_unused(keymap, keys, [context])

  if free_keys.is_free(keymap, keys, Selection.new([context])) {
    return [(Line { text: "free", tone: :good }, none)]
  }

  var lines = List<(Line, Subject?)>()
  for id in ranked(winners.winners_of(keymap, keys, context.condition), keymap) {
    binding = keymap.bindings[id]
    early = if binding.keys.size < keys.size { ", already at {spell(binding.keys)}" } else { "" }
    lines.push(
      (Line { text: "{or_else(lines.size)}{with_condition(binding)}{early}" }, :binding(id))
    )
  }

  nothing_runs = all_of([context.condition, opposite_of(any_is_active(complete, keymap))])
  if longer.any(id => keymap.can_happen([nothing_runs, keymap.bindings[id].condition])) {
    lines.push((Line { text: "{or_else(lines.size)}waits for another key" }, none))
  }

  if keymap.can_happen([nothing_runs, opposite_of(any_is_active(longer, keymap))]) {
    lines.push((Line { text: "or else nothing", tone: :muted }, none))
  }

  lines
}

fn or_else(earlier_lines: Size) -> Str {
  if earlier_lines == 0 { "" } else { "or else " }
}

fn any_is_active(ids: [BindingId], keymap: Keymap) -> Condition {
  any_of(ids.map(id => keymap.bindings[id].condition))
}

fn Page.add_bindings(edit self, heading: Str, ids: [BindingId], keymap: Keymap) {
  claim (old @entries).is_prefix_of(@entries)

  if ids.is_empty() { return }
  @add_heading(heading)
  for id in ids {
    binding = keymap.bindings[id]
    @add(Line { label: spell(binding.keys), text: with_condition(binding) }, :binding(id))
  }
}
