// What the lines for one pattern can do to the files and folders that it matches, and their cost.

import ./patterns { Pattern, Rule }
import ./tree { Fate }

// What some lines do to all of a region's files, and to all of its folders. None leaves them as
// they were. The two can differ, as they do after `*` and `!*/`.
pub data Effect { files: Fate?, folders: Fate? }

// A line for files matches folders too, so no effect changes just the files. Those that need fewer
// or narrower lines come first, so that they win a tie.
pub const effects = [
  Effect { files: none, folders: none },
  Effect { files: none, folders: :ignored },
  Effect { files: none, folders: :kept },
  Effect { files: :ignored, folders: :ignored },
  Effect { files: :kept, folders: :kept },
  Effect { files: :ignored, folders: :kept },
  Effect { files: :kept, folders: :ignored },
]

// A position in `effects`.
pub type EffectId = Int where 0 <= it < effects.size

pub const no_effect: EffectId = 0

// The lines that have an effect: one for all the entries, and then one for just the folders.
fn Effect.line_for_all(self) -> Fate? { @files }

fn Effect.line_for_folders(self) -> Fate? {
  if @folders == @files { none } else { @folders }
}

pub fn Effect.cost(self) -> Int { line_cost(@line_for_all()) + line_cost(@line_for_folders()) }

// Returns the rules that have this effect on all that the pattern matches.
pub fn Effect.rules(self, pattern: Pattern) -> List<Rule> {
  var rules = List<Rule>()
  if @line_for_all() is some(fate) { rules.push(Rule { pattern, fate, is_for_folders: false }) }
  if @line_for_folders() is some(fate) { rules.push(Rule { pattern, fate, is_for_folders: true }) }
  rules
}

pub fn Effect.then(self, later: Effect) -> Effect {
  Effect { files: later.files else @files, folders: later.folders else @folders }
}

pub fn followed_by(earlier: EffectId, later: EffectId) -> EffectId { combined[earlier][later] }

// The planner's innermost loop looks these up.
const combined = combinations()

fn combinations() -> [[EffectId; effects.size]; effects.size] {
  var found = [[no_effect; effects.size]; effects.size]
  for row, earlier in effects {
    for column, later in effects {
      found[row][column] =
        effects.find(earlier.then(later)) else panic("every combination is listed")
    }
  }

  found
}

// Returns the effect whose lines cost the least together with what's left to do after them, and
// that total. `cost_after` returns none for an effect that won't do. On a tie, the earlier effect
// wins.
pub inline fn cheapest_effect(cost_after: fn(EffectId) -> Int?) -> (EffectId, Int)? {
  var cheapest: (EffectId, Int)? = none
  for id, effect in effects {
    cost = effect.cost() + (cost_after(id) else continue)
    if not (cheapest is some((_, least)) and least <= cost) { cheapest = (id, cost) }
  }

  cheapest
}

// An exception costs slightly more than another line, so it's only used to shorten the list.
pub fn line_cost(fate: Fate?) -> Int {
  match fate {
    none => 0
    some(:ignored) => 1 << 32
    some(:kept) => (1 << 32) + 1
  }
}

// Of two plans, the shorter costs less, and for one length so does the one with fewer exceptions.
pub proof fn cost_ranks_plans(
  ignoring: u32,
  exceptions: u32,
  other_ignoring: u32,
  other_exceptions: u32,
) {
  spec size = ignoring + exceptions
  spec other_size = other_ignoring + other_exceptions

  claim (plan_cost(ignoring, exceptions) < plan_cost(other_ignoring, other_exceptions))
    == (size < other_size or (size == other_size and exceptions < other_exceptions))
}

spec fn plan_cost(ignoring: Int, exceptions: Int) -> Int {
  ignoring * line_cost(:ignored) + exceptions * line_cost(:kept)
}
