// The action names that each app uses, and guesses at which of them mean the same.
import unicode
import ./comparison { Comparison }
import ./skipping { arrive }
import ./twins { Pair, Side, Tap, Twins }

// Leaves out the actions of a skipped screen, which need no partner.
pub fn action_names(twins: Twins, side: Side) -> List<Text> {
  flow = twins.flow(side)
  var names = Set<Text>()
  for id, screen in flow.screens {
    if arrive(flow, id).screen != id { continue }
    for name, _ in screen.actions { names.add(name) }
  }

  names.keys().sorted_by(name => unicode.name_key(name))
}

// Returns the names that nothing anywhere in the other app is paired with.
pub fn without_partner(twins: Twins, side: Side) -> List<Text> {
  others = action_names(twins, side.other())
  action_names(twins, side).filter(name => not others.any(other => {
    if side == :left { twins.are_paired(name, other) } else { twins.are_paired(other, name) }
  }))
}

pub fn shared_names(twins: Twins) -> List<Text> {
  rights = action_names(twins, :right)
  action_names(twins, :left).filter(name => rights.has(name))
}

// Two names that were left over on the same pair of screens.
pub data Suggestion { tap: Tap, pair: Pair }

// Two names that both have partners already are more likely a real difference, so those are left
// out.
pub fn suggestions(comparison: Comparison) -> List<Suggestion> {
  twins = comparison.walk.twins
  (lone_left, lone_right) = (without_partner(twins, :left), without_partner(twins, :right))
  var found = List<Suggestion>()
  for pair, _ in comparison.walk.visits {
    if twins.screen(:left, pair).kind != twins.screen(:right, pair).kind { continue }
    for tap in best_matches(twins, pair) {
      if lone_left.has(tap.left) or lone_right.has(tap.right) {
        found.push(Suggestion { tap, pair })
      }
    }
  }

  found
}

// Gives each name at most one partner, taking the likeliest first.
fn best_matches(twins: Twins, pair: Pair) -> List<Tap> {
  rights = twins.unmatched(pair, :right)
  candidates =
    twins.unmatched(pair, :left).flat_map(left => rights.map(right => Tap { left, right }))
  var chosen = List<Tap>()
  for tap in candidates.sorted_by(tap => -likeness(twins, pair, tap)) {
    if not chosen.any(it => it.left == tap.left or it.right == tap.right) { chosen.push(tap) }
  }

  chosen
}

// Counts the words that the names share, and those that their destinations' titles and actions do.
fn likeness(twins: Twins, pair: Pair, tap: Tap) -> Int {
  left = twins.left.screens[twins.screen(:left, pair).actions[tap.left]]
  right = twins.right.screens[twins.screen(:right, pair).actions[tap.right]]
  3 * shared_words(tap.left, tap.right)
    + 2 * shared_words(left.title, right.title)
    + shared_words(left.actions.keys().join(" "), right.actions.keys().join(" "))
    + if left.kind == right.kind { 2 } else { 0 }
}

fn shared_words(first: Str, second: Str) -> Int {
  (ours, theirs) = (unicode.lower(first), unicode.lower(second))
  ours.words().list().count(word => theirs.words().any(other => other == word))
}
