// A team's change list as Markdown, to paste into a ticket or to send as a file.
import ./bridges { Bridge }
import ./changes { change_list }
import ./comparison { Finding }
import ./bridge_cautions { safeguard_cautions }
import ./playback
import ./stage { Stage }
import ./twins { Side, Twins }
import ./wording

// The `bridges` are its working ones.
pub data Exception { finding: Finding, reason: Text, bridges: List<Bridge> }

pub fn exceptions(stage: Stage) -> List<Exception> {
  twins = stage.comparison.walk.twins
  stage.comparison.findings.filter_map(finding => match stage.rulings.get(finding.difference) {
    some(:exception(reason)) => Exception {
      finding,
      reason,
      bridges: twins.bridges.keys().filter(it => it.from == finding.difference and it.works(twins)),
    }
    else => none
  })
}

// Uses the team's own names for its actions, and includes the presses that dismiss its notices.
pub fn how_to_see(twins: Twins, finding: Finding, team: Side) -> Text {
  frames = playback.frames(twins, finding.route) else panic("a finding always replays")
  (["Open the app"] + playback.presses(frames, team)).join(" → ")
}

pub fn markdown(stage: Stage, team: Side) -> Text {
  twins = stage.comparison.walk.twins
  var blocks: List<Text> = ["# Changes for the {twins.flow(team).name} team"]
  changes = change_list(stage, team).changes
  if changes.is_empty() { blocks.push("Nothing to change.") }
  for i, change in changes {
    finding = change.finding
    blocks.push("## {i + 1}. {wording.headline(twins, finding.difference, team: team)}")
    blocks.push(wording.explanation(twins, finding.difference))
    blocks.push("To see it: {how_to_see(twins, finding, team)}")
    blocks.push(change.status.note else change.edits.map(it => "- [ ] {it}").join("\n"))
    if change.drops_safeguard { blocks.push("**This weakens a safeguard.**") }
  }

  intended = exceptions(stage)
  if not intended.is_empty() {
    blocks.push("## Intended exceptions, to leave as they are")
    blocks.push(intended.map(it => exception_entry(twins, it, team)).join("\n"))
  }

  blocks.join("\n\n") + "\n"
}

fn exception_entry(twins: Twins, exception: Exception, team: Side) -> Text {
  finding = exception.finding
  entry = """
    - {wording.headline(twins, finding.difference, team: team)}
      - {wording.explanation(twins, finding.difference)}
      - To see it: {how_to_see(twins, finding, team)}
      - Reason: {exception.reason.replace("\n", " ")}
    """

  ([entry] + exception.bridges.flat_map(bridge => bridge_lines(twins, bridge))).join("\n")
}

fn bridge_lines(twins: Twins, bridge: Bridge) -> List<Text> {
  cautions = safeguard_cautions(twins, bridge).map(it => wording.bridge_caution(twins, bridge, it))
  ["  - Bridge back into step. {wording.both_taps(twins, bridge)}"]
    + cautions.map(caution => "    - **Caution:** {caution}")
}
