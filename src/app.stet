// What the designer is looking at. This module knows nothing about the terminal.
import unicode
import ./conditions
import ./free_keys { Selected }
import ./keymap { BindingId, Context, Keymap }

// The state is copied for each key, so its large parts are shared.
pub type App {
  pub readonly keymap: Frozen<Keymap>,
  pub readonly query: Text = "",
  pub readonly matches: Frozen<List<BindingId>>,
  pub match_row: Size = 0,
  pub is_searching: Bool = false,
}

pub fn App.new(take keymap: Keymap) -> App {
  matches = Frozen.of(commands_matching(keymap, ""))
  App { keymap: Frozen.of(keymap), matches }
}

pub fn App.selected_contexts(self) -> Selected {
  [Context { name: "Anywhere", condition: conditions.anywhere(), written_condition: "" }]
}

pub fn App.search(edit self, query: Str) {
  if query == @query { return }
  @query = query
  @matches = Frozen.of(commands_matching(@keymap, query))
  @match_row = 0
}

// Returns the bindings whose command has every word of the query, in order of command.
fn commands_matching(keymap: Keymap, query: Str) -> List<BindingId> {
  words = query.words().map(word => unicode.lower(word))
  var found = List<(Text, BindingId)>()
  for id, binding in keymap.bindings {
    command = unicode.lower(binding.command)
    if words.all(word => command.contains(word)) { found.push((command, id)) }
  }

  found.sort()
  found.map(it => it.1)
}
