// All that the analyst has entered, and the verdict that follows from it.
import json { Json }
import unicode
import ./bridges { Bridge }
import ./comparison { Comparison, Difference }
import ./flow { Flow, Name, ScreenId }
import ./skipping { arrive }
import ./twins { Side, Twins }

// Either one app is correct and the other has to change, or the difference is intended.
pub type Ruling = correct(Side) | exception(reason: Name)

// A ruling is about one exact difference. It is kept if an edit removes that difference, but only
// applies while the comparison finds it.
pub data Project { twins: Twins, rulings: Map<Difference, Ruling> = Map() }
  where twins.bridges.all(bridge => rulings.get(bridge.from) is some(:exception(_))),
    "has a bridge with no exception"

pub Project is Json

pub fn Project.blank() -> Project {
  Project { twins: Twins { left: Flow("First app", "Home"), right: Flow("Second app", "Home") } }
}

// With no ruling, the difference is undecided again. Its bridges only last as long as its
// exception.
pub fn Project.decide(edit self, difference: Difference, ruling: Ruling?) {
  claim @rulings.get(difference) == ruling
  claim every other: Difference {
    other == difference or @rulings.get(other) == (old @rulings).get(other)
  }

  claim every bridge: Bridge {
    @twins.bridges.has(bridge)
      == ((old @twins.bridges).has(bridge)
        and (bridge.from != difference or ruling is some(:exception(_))))
  }

  if ruling is not some(:exception(_)) { @twins.bridges.retain(it => it.from != difference) }
  match ruling {
    some(given) => @rulings[difference] = given
    none => @rulings.retain((other, _) => other != difference)
  }
}

// Does nothing unless the bridge works and has an exception, and isn't there already.
pub fn Project.add_bridge(edit self, bridge: Bridge) {
  claim every other: Bridge {
    @twins.bridges.has(other)
      == ((old @twins.bridges).has(other)
        or other == bridge
          and bridge.works(old @twins)
          and @rulings.get(bridge.from) is some(:exception(_)))
  }

  if bridge.works(@twins) and @rulings.get(bridge.from) is some(:exception(_)) {
    @twins.bridges.add(bridge)
  }
}

pub data BadFile { why: Text }

// A change list goes by titles and by the apps' names, so a file can't repeat one, just as the
// editor can't. The types don't say so, since a browser's saved project would be lost if it broke
// their rules.
pub fn read_file(text: Str) -> Project {
  project = json.decode<Project>(text) catch e { fail BadFile { why: "{e}" } }
  (left, right) = (project.twins.left, project.twins.right)
  if (left.flaw() else right.flaw()) is some(why) { fail BadFile { why } }
  if unicode.name_key(left.name) == unicode.name_key(right.name) {
    fail BadFile { why: "both apps are called “{left.name}”" }
  }

  project
}

pub type Verdict = equivalent | undecided | changes_due | only_exceptions

pub fn verdict(comparison: Comparison, rulings: Map<Difference, Ruling>) -> Verdict {
  // No ruling can make two apps equivalent, or hide that they are.
  claim (result == :equivalent) == comparison.is_equivalent()
  claim (result == :undecided)
    == any finding in comparison.findings { not rulings.has(finding.difference) }
  claim (result == :only_exceptions)
    == (not comparison.is_equivalent() and every finding in comparison.findings {
      rulings.get(finding.difference) is some(:exception(_))
    })

  findings = comparison.findings
  if comparison.is_equivalent() { return :equivalent }
  if findings.any(it => not rulings.has(it.difference)) { return :undecided }
  if findings.any(it => rulings.get(it.difference) is some(:correct(_))) { return :changes_due }
  :only_exceptions
}

// Returns the screens that a customer can stop on, but which lie beyond a difference, so that the
// walk never saw them.
pub fn unchecked_screens(comparison: Comparison, side: Side) -> List<ScreenId> {
  flow = comparison.walk.twins.flow(side)
  checked = Set.of(comparison.walk.visits.map((pair, _) => pair.on(side)))
  reachable = flow.reachable()
  flow.screens.keys().filter(id => {
    reachable.has(id) and not checked.has(id) and arrive(flow, id).screen == id
  })
}
