// What the designer is looking at. This module knows nothing about the terminal.
import unicode
import ./condition_text
import ./conditions
import ./conflicts { Conflict }
import ./explorer { Explorer }
import ./free_keys { Selected, Usage }
import ./keyboard { Direction }
import ./keymap { BindingId, Context, Keymap, Keys }
import ./pages { Page, Sources, Subject }
import ./strokes { Mistake, Modifier, Stroke }

pub table Tab | title: Str {
  commands    | "Commands"
  keys        | "Keys"
  clashes     | "Clashes"
  contexts    | "Contexts"
}

pub table Purpose | title: Str    | example: Str {
  go_to_keys      | "Go to keys"  | "ctrl+k ctrl+s"
  new_context     | "New context" | "selection == table and not dialog"
}

// A line that's being typed, and why it was last refused.
pub data Prompt { purpose: Purpose, text: Text = "", mistake: Text = "" }

// A page that has been opened, and the entry that's selected on it.
pub data Visit { page: Frozen<Page>, row: Size = 0 }

// What the keyboard's tab shows. It takes too long to work out in each pass of the view.
pub data Board { usages: List<Usage>, in_use: List<Stroke>, preview: Frozen<Page> }

pub type Step =
  | move(Direction)
  | toggle(Modifier)
  | skip(is_forward: Bool)
  | point_at(Stroke)
  | go_to(Keys)
  | descend
  | ascend

// The state is copied for each key, so its large parts are shared.
pub type App {
  pub readonly keymap: Frozen<Keymap>,
  pub readonly conflicts: Frozen<List<Conflict>>,
  pub readonly known_facts: Frozen<Text>,

  pub readonly tab: Tab = :commands,
  pub readonly trail: List<Visit> = [],  // The last one covers the tab.
  pub prompt: Prompt? = none,

  pub readonly query: Text = "",
  pub readonly matches: Frozen<List<BindingId>>,
  pub match_row: Size = 0,
  pub is_searching: Bool = false,

  pub readonly explorer: Explorer = Explorer {},
  pub readonly board: Frozen<Board>? = none,  // This is there only while its tab is showing.

  pub conflict_row: Size = 0,

  pub readonly ticked: Set<Size> = Set(),  // These are positions in the keymap's contexts.
  pub context_row: Size = 0,
}

pub fn App.new(take keymap: Keymap) -> App {
  App {
    conflicts: Frozen.of(conflicts.find_all(keymap)),
    known_facts: Frozen.of(condition_text.list_facts(keymap.names)),
    matches: Frozen.of(commands_matching(keymap, "")),
    keymap: Frozen.of(keymap),
  }
}

// Drops the open pages and the board, so that none outlasts the selection of contexts that it was
// made for.
pub fn App.show_tab(edit self, tab: Tab) {
  @tab = tab
  @trail.clear()
  @is_searching = false
  @board = none
  if tab == :keys { @update_board() }
}

fn App.update_board(edit self) {
  contexts = @selected_contexts()
  @board = Frozen.of(Board {
    usages: @explorer.usages(@keymap.value, contexts),
    in_use: @explorer.strokes_in_use(@keymap.value, contexts),
    preview: @page_about(:keys(@explorer.keys())),
  })
}

pub fn App.explore(edit self, step: Step) {
  match step {
    :move(direction) => @explorer.move(direction)
    :toggle(modifier) => @explorer.toggle(modifier)
    :skip(is_forward) =>
      @explorer.skip(@explorer.strokes_in_use(@keymap.value, @selected_contexts()), is_forward)
    :point_at(stroke) => @explorer.cursor = stroke
    :go_to(keys) => @explorer.go_to(keys)
    :ascend => @explorer.ascend()
    :descend => if not @explorer.descend(@keymap.value, @selected_contexts()) {
      @open(:keys(@explorer.keys()))
    }
  }

  @update_board()
}

fn App.go_to_keys(edit self, text: Str) {
  keys = Keys.of(strokes.parse_keys(text)) else fail Mistake { message: "expected some keys" }
  @explore(:go_to(keys))
}

// With none ticked, that's all of them, and the situations that no context covers too.
pub fn App.selected_contexts(self) -> Selected {
  claim every at in 0..@keymap.contexts.size {
    if @ticked.has(at) { result.has(@keymap.contexts[at]) }
  }

  claim if @ticked.is_empty() { result[0].condition == conditions.anywhere() }

  var ticked = List<Context>()
  for at, context in @keymap.contexts {
    if @ticked.has(at) { ticked.push(context) }
  }

  if not ticked.is_empty() { return ticked }
  anywhere = Context { name: "Anywhere", condition: conditions.anywhere(), written_condition: "" }
  [anywhere] + @keymap.contexts
}

pub fn App.toggle_context(edit self) {
  if @context_row >= @keymap.contexts.size { return }
  if @ticked.has(@context_row) {
    _ = @ticked.swap_remove(@context_row)
  } else {
    @ticked.add(@context_row)
  }
}

pub fn App.untick_all(edit self) { @ticked.clear() }

// The new context is named by its condition, and lasts until the program ends.
fn App.add_context(edit self, text: Str) {
  condition = condition_text.parse_known(text, @keymap.names)
  @keymap.edit_value(keymap => keymap.add_context(Context {
    name: text,
    condition,
    written_condition: text,
  }))

  @context_row = @keymap.contexts.size - 1
  @ticked.add(@context_row)
}

pub fn App.submit_prompt(edit self) {
  prompt = @prompt.take() else return
  {
    match prompt.purpose {
      :go_to_keys => @go_to_keys(prompt.text)
      :new_context => @add_context(prompt.text.trim())
    }
  } catch e {
    @prompt = Prompt { ..prompt, mistake: e.message }
  }
}

fn App.page_about(self, subject: Subject) -> Frozen<Page> {
  sources = Sources {
    keymap: @keymap.value,
    conflicts: @conflicts.value,
    selected: @selected_contexts(),
  }

  Frozen.of(pages.about(subject, sources))
}

pub fn App.open(edit self, subject: Subject) { @trail.push(Visit { page: @page_about(subject) }) }

pub fn App.go_back(edit self) { _ = @trail.pop() }

pub fn App.select_entry(edit self, row: Size) { @trail[@trail.size - 1].row = row }

pub fn App.open_match(edit self) {
  @is_searching = false
  if @matches.get(@match_row) is some(id) { @open(:binding(id)) }
}

pub fn App.search(edit self, query: Str) {
  if query == @query { return }
  @query = query
  @matches = Frozen.of(commands_matching(@keymap, query))
  @match_row = 0
}

// Returns the bindings whose command has every word of the query, in order of command.
fn commands_matching(keymap: Keymap, query: Str) -> List<BindingId> {
  words = query.words().map(word => unicode.lower(word))
  var found = List<(Text, BindingId)>()
  for id, binding in keymap.bindings {
    command = unicode.lower(binding.command)
    if words.all(word => command.contains(word)) { found.push((command, id)) }
  }

  found.sort()
  found.map(it => it.1)
}
