// The page about one binding.
part of pages

fn binding_page(id: BindingId, sources: Sources) -> Page {
  binding = sources.keymap.bindings[id]
  var page = Page { title: "{binding.command} on {spell(binding.keys)}" }
  when = if binding.written_condition.is_empty() { "always" } else { binding.written_condition }
  page.add(Line { label: "When", text: when })
  page.add(Line { label: "Keys", text: spell(binding.keys) }, :keys(binding.keys))
  page.add(Line {
    label: "From",
    text: "{binding.source.text()}, with priority {binding.priority}",
  })

  if not sources.keymap.can_happen([binding.condition]) {
    page.add(Line { text: "Its condition can never be true.", tone: :bad })
  }

  page.add_heading("Where it wins")
  for context in sources.selected {
    page.add_group(context.name, results_in(context.condition, id, sources.keymap))
  }

  page.add_heading("Clashes and shared starts, in any context")
  own = sources.conflicts.filter(conflict => conflict.ahead == id or conflict.behind == id)
  if own.is_empty() { page.add(Line { text: "There are none.", tone: :good }) }
  for conflict in own {
    page.entries.push(conflict_entry(conflict, id, sources.keymap))
  }

  page.add_free_nearby(binding.keys, sources)
  page
}

// Says whether the binding wins in the context, and what runs in its place where it doesn't.
fn results_in(context: Condition, id: BindingId, keymap: Keymap) -> List<(Line, Subject?)> {
  binding = keymap.bindings[id]
  var lines = List<(Line, Subject?)>()
  standing = winners.standing(keymap, id, context)
  match standing {
    :inactive => return [(Line { text: "isn't active", tone: :muted }, none)]
    :always_wins => return [(Line { text: "wins whenever it's active", tone: :good }, none)]
    :sometimes_hidden => lines.push((Line { text: "wins sometimes", tone: :warning }, none))
    :always_hidden => lines.push((Line { text: "never wins", tone: :bad }, none))
  }

  for other in winners.winners_of(keymap, binding.keys, all_of([context, binding.condition])) {
    if other != id {
      lines.push(
        (Line { text: "hidden by {with_condition(keymap.bindings[other])}" }, :binding(other))
      )
    }
  }

  lines
}

fn with_condition(binding: Binding) -> Text {
  if binding.written_condition.is_empty() { return binding.command }
  "{binding.command} when {binding.written_condition}"
}

fn conflict_entry(conflict: Conflict, id: BindingId, keymap: Keymap) -> Entry {
  is_ahead = conflict.ahead == id
  other = if is_ahead { conflict.behind } else { conflict.ahead }
  has_same_keys = keymap.bindings[other].keys == keymap.bindings[id].keys
  heading = Line {
    label: relation(has_same_keys, is_ahead),
    text: full_name(keymap.bindings[other]),
    tone: if conflict.is_clash { :bad } else { :warning },
  }

  Entry { lines: [heading] + example_lines(keymap, conflict), link: :binding(other) }
}

table relation(has_same_keys: Bool, is_ahead: Bool) -> Str {
  true  | true  => "Outranks"
  true  | false => "Is outranked by"
  false | true  => "Is the start of"
  false | false => "Starts with"
}
