import ../rules/building { Address, Building }
import ./layout { eaves, wall }

// The building, cut open to show its tiled wall.
pub view House(address: Address) {
  live width = layout.width(address.building)
  live floor = layout.floor(address.building)

  <g class="house house-{address.building.name}">
    <pattern id="tiles" width="31" height="30" x="22" y="22" patternUnits="userSpaceOnUse">
      <rect class="grout" width="31" height="30"/>
      <rect class="tile" x="1" y="1" width="29" height="28" rx="3"/>
    </pattern>
    <rect x={wall} y={eaves} width={@width - 2 * wall} height={@floor - eaves} fill="url(#tiles)"/>
    <rect class="dado" x={wall} y={@floor - 70} width={@width - 2 * wall} height="70"/>
    <path class="walls" d="M{wall} {eaves}V{@floor}M{@width - wall} {eaves}V{@floor}"/>
    <rect class="floor" x="2" y={@floor} width={@width - 4} height="12" rx="5"/>
    if address.building != :tower {
      <path class="chimney" d="M{@width - 112} 56V11h-4v-8h36v8h-4V56z"/>
    }
    <path class="roof" d={roof(address.building, @width)}/>
    <g class="sign" transform="translate({@width / 2} 41)">
      <rect x="-88" y="-13" width="176" height="26" rx="13"/>
      <text y="5">{address.title()}</text>
    </g>
  </g>
}

fn roof(building: Building, width: Int) -> Text {
  (middle, right) = (width / 2, width - 4)
  outline = match building {
    :cottage => "Q30 14 {middle} 6Q{width - 30} 14 {right} {eaves}"
    :guesthouse => "L70 18H{middle - 50}L{middle} 4L{middle + 50} 18H{width - 70}L{right} {eaves}"
    :hotel => "L24 22H{middle - 110}Q{middle} -12 {middle + 110} 22H{width - 24}L{right} {eaves}"
    // As many battlements as will fit, each with the gap after it.
    :tower => "V8{"h46v14h22v-14".repeat(width / (46 + 22))}H{right}V{eaves}"
  }

  "M4 {eaves}{outline}z"
}
