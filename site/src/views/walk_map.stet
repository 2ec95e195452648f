// A drawing of every pair of screens that the walk checked.
import extra/zoomable { Zoomable }
import ../player
import ../rules/project { unchecked_screens }
import ../rules/tree_layout { Spot, lay_out, parent_of }
import ../rules/twins { Move, Pair, Side }
import ../state

// A browser slows down with many more than this. The comparison itself has no limit.
const most_drawn = 300

const box_width = 128
const box_height = 44
const column_width = 226
const half_row = 29
const margin = 12
const least_width = 1280
const room_for_zoom_buttons = 44

table Standing | label: Str {
  alike        | "alike"
  differs      | "differ"
  intended     | "differ as intended"
}

live walk = state.compared.walk
live spots = lay_out(@walk, most_drawn)
live width = max(least_width, (@spots.values().map(left_of).max() else 0) + box_width + margin)
live height = (@spots.values().map(top_of).max() else 0) + box_height + room_for_zoom_buttons
live steps_taken = Set.of(player.frames.filter_map(frame => frame.step(player.route)))
live has_bridge = @spots.any((pair, _) => @walk.visits.get(pair)?.way is some(:bridge(_)))

fn left_of(spot: Spot) -> Int { margin + spot.column * column_width }

fn top_of(spot: Spot) -> Int { margin + spot.row * half_row }

pub view WalkMap() {
  <section class="panel walk" aria-label="Map of the walk">
    <header>
      <h2>"Every pair of screens that was checked"</h2>
      <p class="muted">
        "Each is drawn once, on a shortest route. Pick one to see it on the phones."
        if @walk.visits.size > most_drawn { " Only the nearest {most_drawn} are drawn." }
      </p>
    </header>
    <div class="frame" style.aspect-ratio="{@width} / {@height}">
      <Zoomable label="Pairs of screens" fills most={max(4.0, F64(max(@width, @height)) / 300.0)}>
        <svg viewBox="0 0 {@width} {@height}" width={@width} height={@height}>
          for pair in @spots.keys() key pair { <PartingTap pair={pair}/> }
          for pair in @spots.keys() key pair { <PairBox pair={pair}/> }
        </svg>
      </Zoomable>
    </div>
    if @has_bridge {
      <p class="legend muted">
        "A dashed line is a bridge, with the taps of "
        <span class="app-name" data-side="left">{state.twins.left.name}</span>
        " above it and those of "
        <span class="app-name" data-side="right">{state.twins.right.name}</span>
        " below."
      </p>
    }
    for side in Side.all { <Unchecked side={side}/> }
  </section>
}

view PartingTap(pair: Pair) {
  visit = @walk.visits.get(pair) else return
  parent = parent_of(@walk, pair) else return
  (some(from), some(to)) = (@spots.get(parent), @spots.get(pair)) else return
  (x1, y1) = (left_of(from) + box_width, top_of(from) + box_height / 2)
  (x2, y2) = (left_of(to), top_of(to) + box_height / 2)

  <path
    class.taken={is_taken(pair)}
    class.over-bridge={visit.way is :bridge(_)}
    d="M{x1} {y1} C{x1 + 14} {y1} {x1 + 4} {y2} {x1 + 20} {y2} H{x2}"
  />
  for i, move in visit.way.moves().last_items(to.column - from.column) key i {
    <MoveLabel move={move} x={left_of(from) + (i + 1) * column_width - 5} y={y2}/>
  }
}

// Whether the route on the phones comes to this pair by the way that's drawn.
fn is_taken(pair: Pair) -> Bool {
  if @walk.visits[pair].way is :step(step) { return @steps_taken.has(step) }
  player.route.starts_with(@walk.route_to(pair))
}

view MoveLabel(move: Move, x: Int, y: Int) {
  match move {
    :both(tap) => <text class="tap" x={x} y={y - 6}>{shorten(tap.left, 13)}</text>
    :apart(left, right) => {
      <text class="tap own" data-side="left" x={x} y={y - 6}>
        {shorten(left else "(waits)", 13)}
      </text>
      <text class="tap own" data-side="right" x={x} y={y + 15}>
        {shorten(right else "(waits)", 13)}
      </text>
    }
  }
}

view PairBox(pair: Pair) {
  live standing = standing_of(pair)

  fn show() {
    player.show(pair)
    Window.scroll_into_view("stage")
  }

  spot = @spots.get(pair) else return
  (left, right) = (@walk.twins.screen(:left, pair).title, @walk.twins.screen(:right, pair).title)

  <g
    class="pair"
    data-standing={@standing}
    transform="translate({left_of(spot)} {top_of(spot)})"
    role="button"
    tabindex="0"
    aria-label="{left} and {right}: {@standing.label}"
    aria-current={player.frame.pair() == pair}
    on.click={show()}
    on.keydown.enter={show()}
    on.keydown.space.prevent={show()}
  >
    <rect width={box_width} height={box_height} rx="9"/>
    <text data-side="left" x="10" y="18">{shorten(left, 16)}</text>
    <text data-side="right" x="10" y="35">{shorten(right, 16)}</text>
    if @standing != :alike {
      <circle cx={box_width} cy="2" r="9"/>
      <text class="sign" x={box_width} y="7">"≠"</text>
    }
  </g>
}

fn standing_of(pair: Pair) -> Standing {
  here = state.findings.filter(it => it.difference.pair == pair)
  if here.is_empty() { return :alike }
  if here.all(it => state.rulings.get(it.difference) is some(:exception(_))) {
    :intended
  } else {
    :differs
  }
}

fn shorten(text: Str, most: Size) -> Text {
  if text.char_count() <= most { return text }
  var short = ""
  for char in text.chars {
    if short.char_count() < most - 1 { short.push_char(char) }
  }

  "{short}…"
}

view Unchecked(side: Side) {
  live flow = state.twins.flow(side)
  live titles = unchecked_screens(state.compared, side).map(id => "“{@flow.screens[id].title}”")

  if not @titles.is_empty() {
    <p class="unchecked muted">
      "Unchecked in " <span class="app-name" data-side={side}>{@flow.name}</span>
      ", beyond a difference: {@titles.join(", ")}"
    </p>
  }
}
