// Which difference is open, and what the two phones are showing of it.
import ./rules/comparison { Difference }
import ./rules/playback
import ./state

var chosen: Difference? = none

// If the chosen difference has gone, the shortest one takes its place.
pub live finding =
  state.findings.first_where(it => it.difference == @chosen) else state.findings.first()

pub live route = @finding?.route else []
pub live frames = playback.frames(state.twins, @route) else panic("a finding always replays")
pub live frame = @frames[@frames.size - 1]

pub fn open(difference: Difference) { @chosen = difference }
