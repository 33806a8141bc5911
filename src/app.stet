// What the designer is looking at. This module knows nothing about the terminal.
import unicode
import ./conditions
import ./conflicts { Conflict }
import ./free_keys { Selected }
import ./keymap { BindingId, Context, Keymap }
import ./pages { Page, Sources, Subject }

// A page that has been opened, and the entry that's selected on it.
pub data Visit { page: Frozen<Page>, row: Size = 0 }

// The state is copied for each key, so its large parts are shared.
pub type App {
  pub readonly keymap: Frozen<Keymap>,
  pub readonly conflicts: Frozen<List<Conflict>>,
  pub readonly trail: List<Visit> = [],  // The last one covers the rest of the screen.
  pub readonly query: Text = "",
  pub readonly matches: Frozen<List<BindingId>>,
  pub match_row: Size = 0,
  pub is_searching: Bool = false,
}

pub fn App.new(take keymap: Keymap) -> App {
  matches = Frozen.of(commands_matching(keymap, ""))
  found = Frozen.of(conflicts.find_all(keymap))
  App { keymap: Frozen.of(keymap), conflicts: found, matches }
}

pub fn App.selected_contexts(self) -> Selected {
  [Context { name: "Anywhere", condition: conditions.anywhere(), written_condition: "" }]
}

fn App.page_about(self, subject: Subject) -> Frozen<Page> {
  sources = Sources {
    keymap: @keymap.value,
    conflicts: @conflicts.value,
    selected: @selected_contexts(),
  }

  Frozen.of(pages.about(subject, sources))
}

pub fn App.open(edit self, subject: Subject) { @trail.push(Visit { page: @page_about(subject) }) }

pub fn App.go_back(edit self) { _ = @trail.pop() }

pub fn App.select_entry(edit self, row: Size) { @trail[@trail.size - 1].row = row }

pub fn App.open_match(edit self) {
  @is_searching = false
  if @matches.get(@match_row) is some(id) { @open(:binding(id)) }
}

pub fn App.search(edit self, query: Str) {
  if query == @query { return }
  @query = query
  @matches = Frozen.of(commands_matching(@keymap, query))
  @match_row = 0
}

// Returns the bindings whose command has every word of the query, in order of command.
fn commands_matching(keymap: Keymap, query: Str) -> List<BindingId> {
  words = query.words().map(word => unicode.lower(word))
  var found = List<(Text, BindingId)>()
  for id, binding in keymap.bindings {
    command = unicode.lower(binding.command)
    if words.all(word => command.contains(word)) { found.push((command, id)) }
  }

  found.sort()
  found.map(it => it.1)
}
