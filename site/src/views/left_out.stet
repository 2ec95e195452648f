// The screens that a verdict of equivalence says nothing about.
import ../rules/skipping { arrive }
import ../rules/twins { Side }
import ../state

pub view LeftOut(...section) {
  <section ...>
    <div class="left-out">
      <h2 class="eyebrow">"Left out of the comparison"</h2>
      for side in Side.all { <LeftOutOf side={side}/> }
    </div>
  </section>
}

view LeftOutOf(side: Side) {
  live flow = state.twins.flow(side)
  live reachable = @flow.reachable()
  live ids =
    @flow.screens.keys().filter(id => not @reachable.has(id) or arrive(@flow, id).screen != id)

  <h3 class="app-name" data-side={side}>{@flow.name}</h3>
  if @ids.is_empty() { <p class="muted">"No screens"</p> }
  <ul>
    for id in @ids {
      <li>
        "{@flow.screens.get(id)?.title else ""} "
        if @reachable.has(id) {
          <span class="badge">"Skipped"</span>
        } else {
          <span class="badge warning">"Unreachable"</span>
        }
      </li>
    }
  </ul>
}
