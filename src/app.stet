// What the designer is looking at. This module knows nothing about the terminal.
part app/screen_rules

import ./boards { Board, board_for, shows_what_is_free }
import ./changes { Changes, Slot }
import ./command_search { commands_matching }
import ./condition_text
import ./conditions { Situation, holds }
import ./conflicts { Conflict }
import ./explorer { Explorer }
import ./keyboard { Direction }
import ./keymap { BindingId, Context, Keymap, Keys, check_context_name }
import ./narrowing
import ./pages { Page, Report, Sources, Subject, report_for }
import ./selection { Selection }
import ./strokes { Mistake, Modifier, Stroke }

pub table Tab | title: Str {
  commands    | "Commands"
  keys        | "Keys"
  clashes     | "Clashes"
  contexts    | "Contexts"
  changes     | "Changes"
}

pub type Purpose = go_to_keys | new_context | new_binding | edit_binding(BindingId)

// A line that's being typed, and why it was last refused.
pub data Prompt { purpose: Purpose, text: Text = "", mistake: Text = "" }

// A page that has been opened, and the entry that's selected on it.
pub data Visit { subject: Subject, page: Frozen<Page>, row: Size = 0 }

// The current tab, with what it shows that takes too long to work out in each pass of the view.
pub type Showing =
  | commands
  | keys(Frozen<Board>)
  | clashes(rows: Frozen<List<Conflict>>)
  | contexts
  | changes(Frozen<Report>)

pub fn Showing.tab(self) -> Tab {
  match self {
    :commands => :commands
    :keys(_) => :keys
    :clashes(_) => :clashes
    :contexts => :contexts
    :changes(_) => :changes
  }
}

pub type Step =
  | move(Direction)
  | toggle(Modifier)
  | skip(is_forward: Bool)
  | point_at(Stroke, could_be: Stroke?)
  | go_to(Keys)
  | descend
  | ascend

// The state is copied for each key, so its large parts are shared. The claims here say that none is
// out of date, and app/screen_rules.stet says what that means for the screen.
pub type App {
  pub readonly changes: Frozen<Changes>,
  loaded_conflicts: Frozen<List<Conflict>>,

  // These are for the bindings with the changes made.
  pub readonly keymap: Frozen<Keymap>,
  pub readonly conflicts: Frozen<List<Conflict>>,
  pub readonly known_facts: Frozen<Text>,

  pub readonly showing: Showing = :commands,
  pub readonly trail: List<Visit> = [],  // The last one covers the tab.
  pub prompt: Prompt? = none,

  pub readonly query: Text = "",
  pub readonly matches: Frozen<List<BindingId>>,
  pub match_row: Size = 0,
  pub is_searching: Bool = false,

  pub readonly explorer: Explorer = Explorer {},

  pub readonly ticked: Set<Size> = Set(),  // These are positions in the keymap's contexts.
  pub readonly selected: Frozen<Selection>,

  pub conflict_row: Size = 0,
  pub context_row: Size = 0,
  pub change_row: Size = 0,
}
  claim every at in @ticked { at < @keymap.contexts.size }
  claim @selected.is_for(@keymap.contexts, @ticked)

  // What was loaded stays as it is, apart from the contexts that are typed after it.
  claim every method {
    identical((@changes.loaded, @keymap.rules), old (@changes.loaded, @keymap.rules))
      and (old @keymap.contexts).is_prefix_of(@keymap.contexts)
  }

  // The answers are for the files' bindings with the changes made, and browsing makes none.
  claim @changes.are_made_in(@keymap.value)
  claim every method except [
    submit_prompt,
    add_binding,
    edit_binding,
    remove_binding,
    undo,
    switch_to,
  ] {
    identical((@changes, @keymap.bindings), old (@changes, @keymap.bindings))
  }

  // These have every conflict, whatever is ticked.
  claim conflicts.are_all(@keymap.value, @conflicts.value)
  claim conflicts.are_all(@changes.loaded.value, @loaded_conflicts.value)

  claim @matches.value == commands_matching(@keymap.bindings, @query)

  // The current tab and the open pages were made for the ticks and the changes that there are now.
  claim if @showing is :keys(board) {
    board.value == board_for(@explorer, Sources(@keymap.value, @conflicts.value, @selected.value))
      and shows_what_is_free(board.usages, @explorer, @keymap.value, @selected.value)
  }
  claim if @showing is :clashes(rows) {
    narrowing.are_narrowed(rows.value, @keymap.value, @conflicts.value, @selected.value)
  }
  claim if @showing is :changes(report) {
    report.value == report_for(
      @changes.value, @keymap.value, @loaded_conflicts.value, @conflicts.value, @selected.value,
    )
  }
  claim every visit in @trail {
    visit.page.value
      == pages.about(visit.subject, Sources(@keymap.value, @conflicts.value, @selected.value))
  }

pub fn App.new(take keymap: Keymap) -> App {
  claim identical(result.keymap.value, old keymap)
    and result.ticked.is_empty()
    and result.query.is_empty()

  loaded = Frozen.of(keymap)
  loaded_conflicts = Frozen.of(conflicts.find_all(loaded))
  App {
    changes: Frozen.of(Changes.new(loaded)),
    loaded_conflicts,
    keymap: loaded,
    conflicts: loaded_conflicts,
    known_facts: Frozen.of(condition_text.list_facts(loaded.names)),
    matches: Frozen.of(commands_matching(loaded.bindings, "")),
    selected: Frozen.of(selection.selected_of(loaded.contexts, Set())),
  }
}

fn App.sources(self) -> Sources { Sources(@keymap.value, @conflicts.value, @selected.value) }

// Drops the open pages and what the last tab showed. Whatever changes the ticks or the bindings
// calls this first, so that none outlasts what it was made for.
pub fn App.show_tab(edit self, tab: Tab) {
  @trail.clear()
  @is_searching = false
  @showing = match tab {
    :commands => :commands
    :keys => :keys(Frozen.of(board_for(@explorer, @sources())))
    :clashes => :clashes(narrowing.narrow(@keymap.value, @conflicts, @selected.value))
    :contexts => :contexts
    :changes => :changes(Frozen.of(@report()))
  }
}

fn App.report(self) -> Report {
  report_for(
    @changes.value, @keymap.value, @loaded_conflicts.value, @conflicts.value, @selected.value,
  )
}

pub fn App.explore(edit self, step: Step) {
  var explorer = copy @explorer
  match step {
    :move(direction) => explorer.move(direction)
    :toggle(modifier) => explorer.toggle(modifier)
    :skip(is_forward) =>
      explorer.skip(explorer.strokes_in_use(@keymap.value, @selected.value), is_forward)
    :point_at(stroke, could_be) => explorer.point_at(stroke, could_be)
    :go_to(keys) => explorer.go_to(keys)
    :ascend => explorer.ascend()
    :descend => if not explorer.descend(@keymap.value, @selected.value) {
      @open(:keys(explorer.keys()))
    }
  }

  if @showing is :keys(_) { @showing = :keys(Frozen.of(board_for(explorer, @sources()))) }
  @explorer = explorer
}

fn App.go_to_keys(edit self, text: Str) {
  keys = Keys.of(strokes.parse_keys(text)) else fail Mistake { message: "expected some keys" }
  @explore(:go_to(keys))
}

pub fn App.has_unmatched_tick(self) -> Bool {
  claim result
    == any at, context in @keymap.contexts { @ticked.has(at) and @keymap.is_unmatched(context) }

  @ticked.any(at => @keymap.is_unmatched(@keymap.contexts[at]))
}

pub fn App.toggle_context(edit self) {
  claim every at in 0..@keymap.contexts.size {
    @ticked.has(at) == ((old @ticked).has(at) != (at == old @context_row))
  }

  if @context_row >= @keymap.contexts.size { return }
  var ticked = copy @ticked
  if ticked.has(@context_row) {
    _ = ticked.swap_remove(@context_row)
  } else {
    ticked.add(@context_row)
  }

  @select(ticked)
}

pub fn App.untick_all(edit self) {
  claim @ticked.is_empty()

  @select(Set())
}

fn App.select(edit self, take ticked: Set<Size>) {
  proved require every at in ticked { at < @keymap.contexts.size }

  @show_tab(:contexts)
  @selected = Frozen.of(selection.selected_of(@keymap.contexts, ticked))
  @ticked = ticked
}

// The new context is named by its condition, and lasts until the program ends.
fn App.add_context(edit self, text: Str) {
  claim every at in old @ticked { @ticked.has(at) }
  claim if succeeds {
    @ticked.has(@keymap.contexts.size - 1) and @keymap.contexts.last()?.name == text
  }

  @show_tab(:contexts)
  check_context_name(text)  // Or she'd only be told that no file has such a fact.
  condition = condition_text.parse_known(text, @keymap.names)
  @keymap.edit_value(keymap => keymap.add_context(Context {
    name: text,
    condition,
    written_condition: text,
  }))

  @context_row = @keymap.contexts.size - 1
  @ticked.add(@context_row)
  @selected = Frozen.of(selection.selected_of(@keymap.contexts, @ticked))
}

fn App.add_binding(edit self, text: Str) {
  var changes = copy @changes.value
  changes.add(text)
  @switch_to(changes, @changes.slot_count())
}

fn App.edit_binding(edit self, id: BindingId, text: Str) {
  slot = @changes.slots()[id]
  var changes = copy @changes.value
  changes.rewrite(slot, text)
  @switch_to(changes, slot)
}

pub fn App.remove_binding(edit self, id: BindingId) {
  slot = @changes.slots()[id]
  var changes = copy @changes.value
  changes.remove(slot)
  @switch_to(changes, slot)
}

pub fn App.undo(edit self, slot: Slot) {
  var changes = copy @changes.value
  changes.undo(slot)
  @switch_to(changes, slot)
}

// Answers for these changes from now on, and shows them with the cursor on the slot's.
fn App.switch_to(edit self, take changes: Changes, slot: Slot) {
  proved require identical(changes.loaded, @changes.loaded)
  claim identical(@changes.value, old changes) and @showing is :changes(_)
  claim identical(
    (@ticked, @keymap.contexts, @query, @explorer),
    old (@ticked, @keymap.contexts, @query, @explorer),
  )

  @show_tab(:commands)
  keymap = @keymap.with_bindings(changes.bindings(), changes.names)
  @conflicts =
    Frozen.of(conflicts.find_again(keymap, changes.loaded, @loaded_conflicts.value, changes.kept()))
  @known_facts = Frozen.of(condition_text.list_facts(keymap.names))
  @matches = Frozen.of(commands_matching(keymap.bindings, @query))
  @keymap = Frozen.of(keymap)
  @changes = Frozen.of(changes)

  report = @report()
  @change_row = report.row_for(slot)
  @showing = :changes(Frozen.of(report))
}

pub fn App.submit_prompt(edit self) {
  prompt = @prompt.take() else return
  {
    match prompt.purpose {
      :go_to_keys => @go_to_keys(prompt.text)
      :new_context => @add_context(prompt.text.trim())
      :new_binding => @add_binding(prompt.text)
      :edit_binding(id) => @edit_binding(id, prompt.text)
    }
  } catch e {
    @prompt = Prompt { ..prompt, mistake: e.message }
  }
}

pub fn App.open(edit self, subject: Subject) {
  page = pages.about(subject, @sources())
  @trail.push(Visit { subject, page: Frozen.of(page) })
}

pub fn App.go_back(edit self) { _ = @trail.pop() }

pub fn App.select_entry(edit self, row: Size) { @trail[@trail.size - 1].row = row }

pub fn App.open_match(edit self) {
  @is_searching = false
  if @matches.get(@match_row) is some(id) { @open(:binding(id)) }
}

pub fn App.search(edit self, query: Str) {
  if query == @query { return }
  @query = query
  @matches = Frozen.of(commands_matching(@keymap.bindings, query))
  @match_row = 0
}
