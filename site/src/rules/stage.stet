// A project with its comparison, and the one step by which a team's change moves it on.
import ./comparison { Comparison, Difference, Finding }
import ./flow { Flow }
import ./mending { mended, only_changes }
import ./project { Project, Ruling }
import ./twins { Side }

// A project as it stands before an item is shipped, or after.
pub data Stage { comparison: Comparison, rulings: Map<Difference, Ruling> = Map() }

pub fn Stage.new(project: Project) -> Stage {
  Stage { comparison: Comparison(copy project.twins), rulings: project.rulings }
}

pub fn Stage.flow(self, team: Side) -> read Flow { @comparison.walk.twins.flow(team) }

// Returns the findings at which the other app was picked as correct.
pub fn Stage.due(self, team: Side) -> List<Finding> {
  claim every finding: Finding {
    result.has(finding)
      == (@comparison.findings.has(finding)
        and @rulings.get(finding.difference) is some(:correct(side))
        and side != team)
  }

  @comparison.findings.filter(it => @rulings.get(it.difference) == Ruling.correct(team.other()))
}

// Each intended exception that was found `before` is still found `after`, and is still intended.
pub spec fn keeps_exceptions(before: Stage, after: Stage) -> Bool {
  every finding in before.comparison.findings {
    if before.rulings.get(finding.difference) is some(:exception(_)) {
      after.rulings.get(finding.difference) == before.rulings.get(finding.difference)
        and any later in after.comparison.findings { later.difference == finding.difference }
    }
  }
}

pub spec fn keeps_bridges(before: Comparison, after: Comparison) -> Bool {
  every bridge in before.walk.twins.bridges { not before.crosses(bridge) or after.crosses(bridge) }
}

// Returns the stage once the team has made its change for this difference, or none if that isn't
// due or can't be worked out. Both the lists and "Mark as shipped" go by this step.
pub fn Stage.after_change(self, difference: Difference, team: Side) -> Stage? {
  claim if result is some(next) { keeps_exceptions(self, next) }
  claim if result is some(next) { keeps_bridges(@comparison, next.comparison) }
  claim if result is some(next) {
    @rulings.get(difference) == Ruling.correct(team.other())
      and only_changes(team, @comparison.walk.twins, next.comparison.walk.twins)
      and identical(next.comparison, Comparison(next.comparison.walk.twins))
  }

  all = @due(team).map(it => it.difference)
  if not all.has(difference) { return none }
  after = try mended(@comparison, difference, team, all.filter(other => other != difference))
  if undoes_an_exception(self, after) or breaks_a_bridge(@comparison, after) { return none }
  Stage { comparison: after, rulings: without_ruling(@rulings, difference) }
}

// Two differences may share a screen, so that one can't be mended without touching the other.
fn undoes_an_exception(before: Stage, after: Comparison) -> Bool {
  before.comparison.findings.any(finding => {
    before.rulings.get(finding.difference) is some(:exception(_))
      and not after.has(finding.difference)
  })
}

fn breaks_a_bridge(before: Comparison, after: Comparison) -> Bool {
  before.walk.twins.bridges.any(bridge => before.crosses(bridge) and not after.crosses(bridge))
}

// Returns the stage with the other app picked as correct at this difference.
pub fn Stage.with_pick(self, difference: Difference, team: Side) -> Stage {
  claim identical(result.comparison, @comparison)
  claim result.rulings.get(difference) == Ruling.correct(team.other())
  claim every other: Difference {
    other == difference or result.rulings.get(other) == @rulings.get(other)
  }

  var picked = copy self
  picked.rulings[difference] = :correct(team.other())
  picked
}

// Returns the stage with no ruling on this difference.
pub fn Stage.undecided_at(self, difference: Difference) -> Stage {
  claim identical(result.comparison, @comparison) and not result.rulings.has(difference)
  claim every other: Difference {
    other == difference or result.rulings.get(other) == @rulings.get(other)
  }

  Stage { comparison: @comparison, rulings: without_ruling(@rulings, difference) }
}

fn without_ruling(
  rulings: Map<Difference, Ruling>,
  difference: Difference,
) -> Map<Difference, Ruling> {
  claim not result.has(difference)
  claim every other: Difference {
    other == difference or result.get(other) == rulings.get(other)
  }

  rulings.filter((other, _) => other != difference)
}
