// The page about one binding.
part of pages

// Each of its conflicts is there, whichever contexts are selected.
spec fn Page.has_conflicts_of(self, id: Int, sources: Sources) -> Bool {
  every conflict in sources.conflicts {
    if conflict.ahead == id or conflict.behind == id {
      any entry in @entries { reports(entry, conflict, id) }
    }
  }
}

fn binding_page(id: BindingId, sources: Sources) -> Page {
  claim result.has_conflicts_of(id, sources)

  binding = sources.keymap.bindings[id]
  var page = Page { title: "{binding.command} on {spell(binding.keys)}" }
  when = if binding.written_condition.is_empty() { "always" } else { binding.written_condition }
  page.add(Line { label: "When", text: when })
  page.add(Line { label: "Keys", text: spell(binding.keys) }, :keys(binding.keys))
  page.add(Line {
    label: "From",
    text: "{binding.source.text()}, with priority {binding.priority}",
  })

  if change_note(binding.origin) is some(text) { page.add(Line { text, tone: :warning }) }
  if not sources.keymap.can_happen([binding.condition]) {
    page.add(Line { text: "Its condition can never be true.", tone: :bad })
  }

  page.add_heading("Where it wins")
  for context in sources.selected.contexts {
    page.add_answer(context, sources.keymap, results_in(context.condition, id, sources.keymap))
  }

  page.add_heading("Clashes and shared starts, in any context")
  own = sources.conflicts.filter(conflict => conflict.ahead == id or conflict.behind == id)
  if own.is_empty() { page.add(Line { text: "There are none.", tone: :good }) }
  page.entries.append(own.map(conflict => conflict_entry(conflict, id, sources.keymap)))

  page.add_free_nearby(binding.keys, sources)
  page
}

table change_note(origin: Origin) -> Str? {
  :loaded => none
  :edited => "* It's been edited here, and its file hasn't changed."
  :added  => "* It's new here, and no file has it."
}

table standing_line(standing: Standing) -> Line {
  :inactive         => Line { text: "isn't active", tone: :muted }
  :always_wins      => Line { text: "wins whenever it's active", tone: :good }
  :sometimes_hidden => Line { text: "wins sometimes", tone: :warning }
  :always_hidden    => Line { text: "never wins", tone: :bad }
}

// Says whether the binding wins in the context, and what runs in its place where it doesn't.
fn results_in(context: Condition, id: BindingId, keymap: Keymap) -> List<(Line, Subject?)> {
  require id < keymap.bindings.size
  claim result.first() == (standing_line(winners.standing(keymap, id, context)), none)

  // The other lines name just the bindings that run in its place, and lead to them.
  claim every (line, link) in result[1..] {
    link is some(:binding(other))
      and other < keymap.bindings.size
      and winners.runs_in_place_of(keymap, other, id, context)
      and line == hidden_by(keymap.bindings[other])
  }

  claim every other in 0..keymap.bindings.size {
    if winners.runs_in_place_of(keymap, other, id, context) {
      any (_, link) in result { link is some(:binding(linked)) and linked == other }
    }
  }

  standing = winners.standing(keymap, id, context)
  var lines: List<(Line, Subject?)> = [(standing_line(standing), none)]
  if standing is :inactive | :always_wins { return lines }

  for other in winners.hiders_of(keymap, id, context) {
    lines.push((hidden_by(keymap.bindings[other]), :binding(other)))
  }

  lines
}

fn hidden_by(binding: Binding) -> Line { Line { text: "hidden by {with_condition(binding)}" } }

fn with_condition(binding: Binding) -> Text {
  if binding.written_condition.is_empty() { return binding.command }
  "{binding.command} when {binding.written_condition}"
}

// The entry leads to the other binding, and is shown as bad just if the two clash.
spec fn reports(entry: Entry, conflict: Conflict, id: Int) -> Bool {
  entry.link is some(:binding(other))
    and other == (if conflict.ahead == id { conflict.behind } else { conflict.ahead })
    and entry.lines.first() is some(heading)
    and heading.tone == if conflict.is_clash { :bad } else { :warning }
}

fn conflict_entry(conflict: Conflict, id: BindingId, keymap: Keymap) -> Entry {
  claim reports(result, conflict, id)

  is_ahead = conflict.ahead == id
  other = if is_ahead { conflict.behind } else { conflict.ahead }
  has_same_keys = keymap.bindings[other].keys == keymap.bindings[id].keys
  heading = Line {
    label: relation(has_same_keys, is_ahead),
    text: full_name(keymap.bindings[other]),
    tone: if conflict.is_clash { :bad } else { :warning },
  }

  example = example_lines(keymap, conflict, selection.everything())
  Entry { lines: [heading] + example, link: :binding(other) }
}

table relation(has_same_keys: Bool, is_ahead: Bool) -> Str {
  true  | true  => "Outranks"
  true  | false => "Is outranked by"
  false | true  => "Is the start of"
  false | false => "Starts with"
}
