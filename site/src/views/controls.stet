// The route under the phones, and the buttons that play it.
import icons { Icon }
import ../player
import ../rules/twins { Move, Side }
import ../state

pub view Controls() {
  <div class="controls">
    <div class="buttons">
      <button
        class="icon"
        aria-label="Step back"
        disabled={player.position == 0}
        on.click={player.go_to(player.position - 1)}
      >
        <Icon name={icons.chevron_left}/>
      </button>
      <button class="primary play" disabled={player.frames.size == 1} on.click={toggle_play()}>
        if player.play.running {
          <Icon name={icons.pause}/>"Pause"
        } else if player.is_at_end {
          <Icon name={icons.play}/>"Replay route"
        } else {
          <Icon name={icons.play}/>"Play"
        }
      </button>
      <button
        class="icon"
        aria-label="Step forward"
        disabled={player.is_at_end}
        on.click={player.go_to(player.position + 1)}
      >
        <Icon name={icons.chevron_right}/>
      </button>
    </div>
    <ol class="route" aria-label="Route">
      <Stop taps={0}>"Open"</Stop>
      for i, move in player.route key i {
        <Stop taps={i + 1}><MoveName move={move}/></Stop>
      }
    </ol>
    <p class="hint" class.danger={player.refusal is not none} role="status">
      if player.refusal is some(refusal) {
        {refusal}
      } else if player.is_on_detour {
        "This is a route of your own."
      } else {
        "Press a button on either phone, and both will follow."
      }
      if player.is_on_detour and player.finding is not none {
        " "
        <button class="link" on.click={player.return_to_finding()}>"Back to the difference"</button>
      }
    </p>
  </div>
}

fn toggle_play() {
  if player.play.running { player.play.stop() } else { player.play() }
}

view MoveName(move: Move) {
  match move {
    :both(tap) => if tap.left == tap.right {
      {tap.left}
    } else {
      <span class="app-name" data-side="left">{tap.left}</span>
      <span class="sr-only">" / "</span>
      <span class="app-name" data-side="right">{tap.right}</span>
    }
    :apart(left, right) => {
      <small class="on-bridge">"Bridge "</small>
      <OwnTap side={:left} action={left}/>
      <span class="sr-only">" / "</span>
      <OwnTap side={:right} action={right}/>
    }
  }
}

view OwnTap(side: Side, action: Text?) {
  live app = state.twins.flow(side).name

  <span class="app-name" data-side={side}>
    if action is some(name) { "{@app}: {name}" } else { "{@app} waits" }
  </span>
}

view Stop(taps: Int, children: view()) {
  <li class.ahead={taps > player.frame.taps}>
    <button
      class="plain stop"
      aria-current={player.frame.taps == taps}
      on.click={player.go_to_tap(taps)}
    >
      children()
    </button>
  </li>
}
