// Says whether two conditions meet in a selected context, for a great many pairs. To meet is to be
// true together.
//
// Ruling a pair out can take a try of each context. So that's done once for the two outlines, which
// many conditions share, and only in the contexts that allow each by itself.
import ./conditions { Condition, Name, Situation, all_of, any_of, facts_in, holds }
import ./keymap { Context }
import ./selection { Selection }
import ./solver { Solver }

pub type Meetings {
  pub readonly conditions: List<Condition>,
  pub readonly selected: Selection,
  pub readonly solver: Solver,
  outlines: List<Condition>,
  within: List<Solver>,  // These have been moved to each context, so that a try of it is quick.

  // For an outline, this says which of the contexts allow it.
  allowing: Map<Condition, List<Bool>> = Map(),

  // For two outlines, this is true in the contexts where they may meet, or none if they never do.
  places: Map<(Condition, Condition), Condition?> = Map(),

  // This is the position of a context that allowed the last two outlines.
  likely: Size = 0,
}
  claim @outlines.size == @conditions.size
  claim @within.size == @selected.contexts.size
    and every each in @within { identical(each.rules, @solver.rules) }
  claim every at, outline in @outlines { implies(@conditions[at], outline) }
  claim every outline, flags in @allowing {
    are_allowing(flags, outline, @selected.contexts, @solver.rules.whole)
  }
  claim every pair, place in @places {
    is_place_of(place, pair.0, pair.1, @selected.union, @solver.rules.whole)
  }
  claim every method {
    identical(
      (@conditions, @selected, @solver.rules, @outlines),
      old (@conditions, @selected, @solver.rules, @outlines),
    )
  }

spec fn implies(condition: Condition, outline: Condition) -> Bool {
  every situation: Situation { not holds(condition, situation) or holds(outline, situation) }
}

spec fn are_allowing(
  flags: [Bool],
  outline: Condition,
  contexts: [Context],
  rules: Condition,
) -> Bool {
  flags.size == contexts.size and every at, context in contexts {
    every situation: Situation {
      if holds(rules, situation)
          and holds(context.condition, situation)
          and holds(outline, situation) {
        flags[at]
      }
    }
  }
}

spec fn is_place_of(
  place: Condition?,
  a: Condition,
  b: Condition,
  selected: Condition,
  rules: Condition,
) -> Bool {
  every situation: Situation {
    if holds(rules, situation) and holds(a, situation) and holds(b, situation) {
      (place is some(union) and holds(union, situation)) == holds(selected, situation)
    }
  }
}

pub fn Meetings.new(
  take conditions: List<Condition>,
  take selected: Selection,
  take under: Solver,
) -> Meetings {
  claim identical(
    (result.conditions, result.selected, result.solver),
    old (conditions, selected, under),
  )

  shared = Set.of(facts_in(all_of([selected.union, under.rules.whole])))
  outlines = conditions.map(condition => outline_of(condition, shared))
  within = selected.contexts.map(context => moved_to(context.condition, under))
  Meetings { conditions, selected, solver: under, outlines, within }
}

fn moved_to(context: Condition, take moved: Solver) -> Solver {
  _ = moved.move_to(context)
  moved
}

// Leaves out the parts that have none of these facts, which are those of the rules and contexts.
fn outline_of(condition: Condition, shared: Set<Name>) -> Condition {
  claim implies(condition, result)

  parts: List<Condition> = if condition is :all(each) { each.value } else { [condition] }
  all_of(parts.filter(part => facts_in(part).any(fact => shared.has(fact))))
}

// `a` and `b` are positions in the conditions.
pub fn Meetings.can_meet(edit self, a: Size, b: Size) -> Bool {
  require a < @conditions.size, b < @conditions.size
  claim result == any situation: Situation {
    holds(@solver.rules.whole, situation)
      and holds(@conditions[a], situation)
      and holds(@conditions[b], situation)
      and holds(@selected.union, situation)
  }

  pair = (@outlines[a], @outlines[b])
  if not @places.has(pair) {
    place = @place_of(pair.0, pair.1)
    @places[pair] = place
  }

  @places[pair] is some(place)
    and @solver.can_be_true(all_of([@conditions[a], @conditions[b], place]))
}

fn Meetings.place_of(edit self, a: Condition, b: Condition) -> Condition? {
  claim is_place_of(result, a, b, @selected.union, @solver.rules.whole)

  // While pairs keep meeting in one context, there's no need to try the others.
  if is_likely_worth_a_try(@does_likely_allow(a), @does_likely_allow(b))
      and @solver.move_to(all_of([a, b, @selected.contexts[@likely].condition])) {
    return @selected.union
  }

  (allow_a, allow_b) = (@contexts_allowing(a), @contexts_allowing(b))
  var common = List<Condition>()
  for at, context in @selected.contexts {
    invariant every done, earlier in @selected.contexts[..at] {
      if allow_a[done] and allow_b[done] { common.has(earlier.condition) }
    }

    if not (allow_a[at] and allow_b[at]) { continue }
    if common.is_empty() { @likely = at }
    common.push(context.condition)
  }

  place = any_of(common)
  if common.is_empty() or not @solver.move_to(all_of([a, b, place])) { return none }
  place
}

// Returns none if the outline hasn't been tried in the contexts yet.
fn Meetings.does_likely_allow(self, outline: Condition) -> Bool? {
  @allowing.get(outline).map(flags => flags[@likely])
}

// It isn't if one outline rules it out, or if both have been tried in every context already.
table is_likely_worth_a_try(allows_a: Bool?, allows_b: Bool?) -> Bool {
  some(false) | _           => false
  _           | some(false) => false
  some(true)  | some(true)  => false
  _           | _           => true
}

fn Meetings.contexts_allowing(edit self, outline: Condition) -> List<Bool> {
  claim are_allowing(result, outline, @selected.contexts, @solver.rules.whole)

  if @allowing.get(outline) is some(known) { return known }

  // Many outlines begin alike, as with their team's panel, and that may leave few contexts to try.
  var flags = List.filled(@selected.contexts.size, true)
  if outline is :all(parts) and parts.size > 1 { flags = @contexts_allowing(parts[0]) }
  for at, context in @selected.contexts {
    flags[at] = flags[at] and @within[at].can_be_true(all_of([outline, context.condition]))
  }

  @allowing[outline] = flags
  flags
}
