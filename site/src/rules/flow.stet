// One app's screens, and where each of their actions leads.
import json { Json }
import unicode

part proofs/flow

pub type ScreenId = Int
pub type Name = Text where not it.is_blank(), "can't be blank"

pub fn read_name(typed: Str) -> Name? { Name.of(Text(unicode.trim(typed))) }

// The comparison goes by a screen's kind, and never by its title, which each team words its own
// way.
pub table Kind | label: Str       | phrase: Str {
  ordinary     | "Ordinary"       | "an ordinary screen"
  confirmation | "Confirmation"   | "a confirmation"
  identity     | "Identity check" | "an identity check"
  success      | "Success"        | "a success message"
  error        | "Error"          | "an error message"
}

pub fn Kind.is_safeguard(self) -> Bool {
  claim result == (self == :confirmation or self == :identity)

  self is :confirmation | :identity
}

pub fn Kind.is_outcome(self) -> Bool { self is :success | :error }

// `actions` has each action's name, and the screen that it leads to. `way_back` is the one of them
// that the analyst chose, so that the screen can be skipped by the other.
pub data Screen {
  title: Name,
  kind: Kind = :ordinary,
  is_skippable: Bool = false,
  actions: Map<Text, ScreenId> = Map(),
  way_back: Text? = none,
}
  where not (is_skippable and kind.is_safeguard()),
    "is a confirmation or an identity check, so it can't be skippable"

pub fn Screen.can_have_way_back(self) -> Bool { @is_skippable and @actions.size == 2 }

pub fn Screen.can_go_back_by(self, name: Str) -> Bool {
  @can_have_way_back() and @actions.has(name)
}

// Capitals don't count here, as in `Flow.find`. It's by this that the page tells where the other
// app has a skipped screen.
pub fn Screen.has_title_like(self, other: Screen) -> Bool {
  unicode.name_key(@title) == unicode.name_key(other.title)
}

// Here they do count. It's by this that a repair takes one screen to stand for another, so "HELP"
// isn't put to use as "Help".
pub fn Screen.has_exact_title_of(self, other: Screen) -> Bool { @title == other.title }

// A screen that loses an action loses its way back too.
fn Screen.keeping(self, is_kept: fn(Text, ScreenId) -> Bool) -> Screen {
  actions = @actions.filter(is_kept)
  Screen { ..self, actions, way_back: if actions.size == @actions.size { @way_back } else { none } }
}

// An id is never given out twice, so a decision about one screen can't pass to another.
pub type Flow {
  pub readonly name: Name,
  pub readonly start: ScreenId,
  pub readonly screens: Map<ScreenId, Screen>,
  next_id: ScreenId,
}
  claim @screens.has(@start), "has no screen to open on"
  claim every id, _ in @screens { id < @next_id }, "has a screen whose id is too high"
  claim every _, screen in @screens {
    every _, destination in screen.actions { @screens.has(destination) }
  },
    "has an action that leads nowhere"
  claim every _, screen in @screens {
    every name, _ in screen.actions { not name.is_blank() }
  },
    "has an action with no name"

pub Flow is Json

// An edit that's refused leaves the flow as it was.
pub type Refusal =
  | no_such_screen
  | no_such_action
  | name_taken
  | safeguard
  | opening_screen
  | not_a_way_back

// An edit chooses no way back. It clears one just when that screen loses its mark, or gains or
// loses an action.
pub spec fn keeps_ways_back(before: Map<ScreenId, Screen>, after: Map<ScreenId, Screen>) -> Bool {
  every id, screen in after {
    screen.way_back
      == if before.get(id) is some(was)
          and screen.is_skippable == was.is_skippable
          and screen.actions.size == was.actions.size {
            was.way_back
          } else {
            none
          }
  }
}

pub fn Flow.new(name: Name, opening_title: Name) -> Flow {
  var screens = Map<ScreenId, Screen>()
  screens[0] = Screen { title: opening_title }
  Flow { name, start: 0, screens, next_id: 1 }
}

pub fn Flow.rename(edit self, name: Name) { @name = name }

pub fn Flow.open_on(edit self, id: ScreenId) {
  if not @screens.has(id) { fail Refusal.no_such_screen }
  @start = id
}

pub fn Flow.add_screen(edit self, title: Name, kind: Kind = :ordinary) -> ScreenId {
  claim not (old @screens).has(result) and @screens.has(result)
  claim keeps_ways_back(old @screens, @screens)

  id = @next_id
  @next_id += 1
  @screens[id] = Screen { title, kind }
  id
}

// The actions that led to the screen go with it.
pub fn Flow.remove_screen(edit self, id: ScreenId) {
  claim keeps_ways_back(old @screens, @screens)

  if id == @start { fail Refusal.opening_screen }

  var kept = Map<ScreenId, Screen>()
  for other, screen in @screens {
    invariant every seen, _ in @screens { seen == id or _rest.has(seen) or kept.has(seen) }
    invariant every seen, left in kept {
      @screens.has(seen) and every _, to in left.actions { to != id and @screens.has(to) }
    }

    invariant every _, left in kept {
      every name, _ in left.actions { not name.is_blank() }
    }

    invariant keeps_ways_back(@screens, kept)

    if other == id { continue }
    kept[other] = screen.keeping((_, to) => to != id)
  }

  @screens = kept
}

pub fn Flow.retitle(edit self, id: ScreenId, title: Name) {
  claim keeps_ways_back(old @screens, @screens)

  if @find(title) is some(other) and other != id { fail Refusal.name_taken }
  edit screen = @screens.get(id) else fail Refusal.no_such_screen
  screen.title = title
}

// A screen that becomes a safeguard stops being skippable.
pub fn Flow.set_kind(edit self, id: ScreenId, kind: Kind) {
  claim keeps_ways_back(old @screens, @screens)

  if kind.is_safeguard() { @set_skippable(id, false) }
  edit screen = @screens.get(id) else fail Refusal.no_such_screen
  screen.kind = kind
}

pub fn Flow.set_skippable(edit self, id: ScreenId, is_skippable: Bool) {
  claim keeps_ways_back(old @screens, @screens)

  edit screen = @screens.get(id) else fail Refusal.no_such_screen
  if is_skippable and screen.kind.is_safeguard() { fail Refusal.safeguard }
  if is_skippable != screen.is_skippable { screen.way_back = none }
  screen.is_skippable = is_skippable
}

// With no action, the way back is cleared.
pub fn Flow.set_way_back(edit self, id: ScreenId, action: Text?) {
  edit screen = @screens.get(id) else fail Refusal.no_such_screen
  if action is some(name) and not screen.can_go_back_by(name) { fail Refusal.not_a_way_back }
  screen.way_back = action
}

// Adds the action, or changes where it leads if the screen already has it.
pub fn Flow.link(edit self, id: ScreenId, name: Name, destination: ScreenId) {
  claim keeps_ways_back(old @screens, @screens)

  if not @screens.has(destination) { fail Refusal.no_such_screen }
  edit screen = @screens.get(id) else fail Refusal.no_such_screen
  if not screen.actions.has(name) { screen.way_back = none }
  screen.actions[name] = destination
}

// A destination that the flow doesn't have yet is added, so screens can be listed as they're met.
pub fn Flow.add_action(edit self, id: ScreenId, name: Name, destination: Name) {
  claim keeps_ways_back(old @screens, @screens)

  screen = @screens.get(id) else fail Refusal.no_such_screen
  if screen.actions.has(name) { fail Refusal.name_taken }
  to = @find(destination) else @add_screen(destination)
  @link(id, name, to)
}

pub fn Flow.remove_action(edit self, id: ScreenId, name: Str) {
  claim keeps_ways_back(old @screens, @screens)

  edit screen = @screens.get(id) else fail Refusal.no_such_screen
  screen = screen.keeping((other, _) => other != name)
}

// The action keeps its place among the screen's others. The page renames through renaming.stet,
// which brings the rulings, bridges and pairings along.
pub fn Flow.rename_action(edit self, id: ScreenId, name: Text, new_name: Name) {
  claim if fails { identical(self, old self) }
  claim if succeeds {
    every other, was in old @screens {
      @screens.get(other) is some(now)
        and now.way_back
          == if other == id and was.way_back == name { some(Text(new_name)) } else { was.way_back }
    }
  }

  screen = @screens.get(id) else fail Refusal.no_such_screen
  if not screen.actions.has(name) { fail Refusal.no_such_action }
  if new_name != name and screen.actions.has(new_name) { fail Refusal.name_taken }

  var actions = Map<Text, ScreenId>()
  for other, destination in screen.actions {
    invariant every key, to in actions { not key.is_blank() and @screens.has(to) }

    actions[if other == name { new_name } else { other }] = destination
  }

  way_back: Text? = if screen.way_back == name { Text(new_name) } else { screen.way_back }
  @screens[id] = Screen { ..screen, actions, way_back }
}

pub fn Flow.has_marked_screen(self) -> Bool { @screens.any((_, screen) => screen.is_skippable) }

pub fn Flow.has_way_back(self) -> Bool { @screens.any((_, screen) => screen.way_back is not none) }

// The screens that a customer of one app sees, in order, notices included.
pub spec data Journey { screens: List<ScreenId> }

// A customer who begins on `first` can get to `end` by going through just the `earlier` screens.
pub spec fn Flow.has_way(self, first: ScreenId, earlier: [ScreenId], end: ScreenId) -> Bool {
  last = earlier.last() else return end == first
  @screens.get(last) is some(screen)
    and screen.actions.values().has(end)
    and @has_way(first, earlier[..earlier.size - 1], last)
}

pub spec fn Flow.avoids(
  self,
  first: ScreenId,
  avoided: [ScreenId],
  earlier: [ScreenId],
  end: ScreenId,
) -> Bool {
  @has_way(first, earlier, end) and every id in avoided { id != end and not earlier.has(id) }
}

// A customer can get from `first` to `end` without coming to an `avoided` screen.
pub spec fn Flow.can_avoid(self, first: ScreenId, avoided: [ScreenId], end: ScreenId) -> Bool {
  any way: Journey { @avoids(first, avoided, way.screens, end) }
}

pub fn Flow.reachable(self) -> Set<ScreenId> { @reachable_from(@start) }

// Returns the screens that a customer can get to from this one, nearest first.
pub fn Flow.reachable_from(self, first: ScreenId) -> Set<ScreenId> {
  @reachable_through(first, _ => true)
}

// A screen that can't be passed is still reached, but its actions aren't followed.
pub fn Flow.reachable_through(
  self,
  first: ScreenId,
  can_pass: fn(ScreenId) -> Bool,
) -> Set<ScreenId> {
  var found = Set.of([first]), queue = Deque<ScreenId>()
  queue.push_back(first)
  while queue.pop_front() is some(id) {
    if not can_pass(id) { continue }
    for _, destination in @screens[id].actions {
      if found.add(destination) { queue.push_back(destination) }
    }
  }

  found
}

// Returns the screens that a customer can get to from `first`, without coming to an `avoided` one.
pub fn Flow.reachable_without(self, first: ScreenId, avoided: [ScreenId]) -> Set<ScreenId> {
  proved require @screens.has(first)
  claim never panics
  claim terminates
  claim every id: ScreenId { result.has(id) == @can_avoid(first, avoided, id) }

  // Only the flow's own screens are found, so neither the `break` nor the test of size changes the
  // answer. They show the prover that the call returns, which the claims about replays need.
  var found = Set<ScreenId>(), done = 0
  if not avoided.has(first) { found.add(first) }
  proof shows_can_avoid(self, first, avoided, Journey { screens: [] }, first)
  while done < found.size {
    decreases @screens.size - done
    invariant 0 <= done <= found.size <= @screens.size and (avoided.has(first) or found.has(first))
    invariant every id in found { @screens.has(id) and @can_avoid(first, avoided, id) }
    invariant every i in 0..done { is_followed(self, avoided, found, found.key_at(i)) }

    id = copy found.key_at(done)
    proof avoids_onward(self, first, avoided, id)
    spec earlier = found
    screen = @screens.get(id) else break
    for _, to in screen.actions {
      invariant earlier.size <= found.size
        and every i in 0..earlier.size { found.key_at(i) == earlier.key_at(i) }
      invariant found.size <= @screens.size and every seen in earlier { found.has(seen) }
      invariant every seen in found { @screens.has(seen) and @can_avoid(first, avoided, seen) }
      invariant every name, next in screen.actions {
        _rest.has(name) or avoided.has(next) or found.has(next)
      }

      proof has_room(self, found, to)
      if found.size < @screens.size and not avoided.has(to) { found.add(to) }
    }

    done += 1
  }

  prove every way: Journey {
    every end: ScreenId {
      found.has(end) or not @avoids(first, avoided, way.screens, end)
    }
  } by {
    finds_each_end(self, first, avoided, found, way.screens)
  }

  found
}

// Capitals don't count, since a destination is typed from memory.
pub fn Flow.find(self, title: Str) -> ScreenId? {
  key = unicode.name_key(title)
  @screens.keys().first_where(id => unicode.name_key(@screens[id].title) == key)
}

// No file that the page wrote comes near this, and it leaves room for any number of new screens.
const highest_id = 1_000_000_000_000

// Returns what's wrong with a flow from a file, beyond what its type refuses.
pub fn Flow.flaw(self) -> Text? {
  if @next_id > highest_id { return "{@name} has an id that's too high" }

  var titles = Set<Text>()
  for _, screen in @screens {
    if not titles.add(unicode.name_key(screen.title)) {
      return "{@name} has two screens titled “{screen.title}”"
    }

    if screen.way_back is some(name) and not screen.can_go_back_by(name) {
      return "“{screen.title}” in {@name} can't have “{name}” as its way back"
    }
  }

  none
}

// Adds a number to a title that's taken, since a change list names screens by their titles.
pub fn Flow.free_title(self, title: Name) -> Name {
  var free: Name = title, number = 1
  while @find(free) is not none {
    number += 1
    free = "{title} {number}"
  }

  free
}
