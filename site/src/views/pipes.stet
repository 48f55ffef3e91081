import ../rules/plumbing { Node, Width, cold, hot }
import ./layout { Point, eaves, margin, wall }

const hot_main = eaves + 16
const cold_main = eaves + 30

// A pipe takes the color of the water that the dial at its top shows.
pub view PipeRun(
  from: Point,
  to: Point,
  width: Width,
  water: Int?,
  is_lit: Bool = false,
  is_running: Bool = false,
) {
  live line = "M{from.x} {from.y}L{to.x} {to.y}"

  <g class="pipe pipe-{width.name}">
    if is_lit { <path class="glow" d={@line}/> }
    <path class="outline" d={@line}/>
    <path class="copper" d={@line}/>
    if water is some(temperature) {
      <path class="bore" d={@line} stroke="hsl({layout.hue(temperature)} 80% 62%)"/>
    } else {
      <path class="bore dry" d={@line}/>
    }
    if is_running { <path class="current" d={@line}/> }
    if width == :wide {
      <g class="collar" transform="translate({(from.x + to.x) / 2} {(from.y + to.y) / 2})">
        <circle r="11.5"/>
        <text y="4.5">"×2"</text>
      </g>
    }
  </g>
}

pub view Mains(width: Int) {
  <path class="supply hot" d="M{wall} {hot_main}H{width - wall}"/>
  <path class="supply cold" d="M{wall} {cold_main}H{width - wall}"/>
}

// An inlet is joined to both supplies, and the one that the player has ruled out fades.
pub view Supply(inlet: Node, water: Int?) {
  <path class="supply hot" class.shut={water == cold} d={supply_line(inlet, -8, hot_main)}/>
  <path class="supply cold" class.shut={water == hot} d={supply_line(inlet, 8, cold_main)}/>
}

fn supply_line(inlet: Node, offset: Int, main: Int) -> Text {
  at = layout.center(inlet)
  if inlet.row == 0 { return "M{at.x + offset} {at.y}V{main}" }

  // A lower inlet is in an outer column, and is fed through the wall beside it.
  to_wall = margin - wall
  "M{at.x} {at.y + offset}h{if inlet.column == 0 { -to_wall } else { to_wall }}"
}
