// Where things go in the drawing, in the units of its viewBox.
import ../rules/building { Building }
import ../rules/plumbing { Node, cold, hot }

// dial.css moves the letters at this same width, so change the two together.
const phone = "(max-width: 512px)"

const column_width = 62
const top_row = 142
const bathroom_height = 190

// How far the outer dials and the walls are from the drawing's sides.
pub const margin = 84
pub const wall = 16

pub const eaves = 62

// On a phone, the dials are large for the drawing. So the rows spread out, to keep the pipes in
// sight.
var is_narrow = Window.matches_media(phone)
live row_height = if @is_narrow { 122 } else { 90 }

task follow_window {
  loop {
    await Window.wait_for(["resize"])
    @is_narrow = Window.matches_media(phone)
  }
}

pub data Point { x: Int, y: Int }

pub fn center(node: Node) -> Point {
  Point { x: margin + node.column * column_width, y: top_row + node.row * @row_height }
}

pub fn width(building: Building) -> Int { 2 * margin + building.last_column() * column_width }

pub fn floor(building: Building) -> Int {
  top_row + (building.rows - 1) * @row_height + bathroom_height
}

pub fn height(building: Building) -> Int { floor(building) + 14 }

// Water mixes like paint, from blue through purple to red.
pub fn hue(temperature: Int) -> Int { 205 + 163 * (temperature - cold) / (hot - cold) }
