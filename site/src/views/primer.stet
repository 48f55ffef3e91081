import icons { Icon }
import widgets/dialog
import widgets/shortcuts
import ../keys
import ./layout { Point }
import ./pipes { PipeRun }

pub view Primer() {
  var shows_tips = false

  <section class="panel" aria-labelledby="primer">
    <h2 id="primer">"How to play"</h2>
    <p>"The water's off until you've worked out every temperature in the building."</p>
    <div class="lesson">
      <Example/>
      <ul>
        <li>
          "Each square inlet runs "
          <b class="cold">"cold, 10°"</b>
          " or "
          <b class="hot">"hot, 70°"</b> "."
        </li>
        <li>
          "Each round junction is the "
          <b>"average"</b>
          " of the pipes from above, and a whole number."
        </li>
        <li>"A wide pipe " <b>"counts twice"</b> "."</li>
      </ul>
    </div>
    <button class="link" on.click={@shows_tips = true}>"Tricks of the trade, and keys"</button>
  </section>
  if @shows_tips { <Tips on.close={@shows_tips = false}/> }
}

const cold_inlet = Point { x: 34, y: 30 }
const hot_inlet = Point { x: 146, y: 30 }
const junction = Point { x: 90, y: 120 }

view Example() {
  <svg
    viewBox="0 0 180 176"
    role="img"
    aria-label="10° in a narrow pipe and 70° in a wide one make 50°"
  >
    <PipeRun from={cold_inlet} to={junction} width={:narrow} water={10}/>
    <PipeRun from={hot_inlet} to={junction} width={:wide} water={70}/>
    <rect x="7" y="3" width="54" height="54" rx="15" fill="#1b78bb"/>
    <rect x="119" y="3" width="54" height="54" rx="15" fill="#bb301b"/>
    <circle cx={junction.x} cy={junction.y} r="27"/>
    <text x={cold_inlet.x} y="38" fill="white">"10°"</text>
    <text x={hot_inlet.x} y="38" fill="white">"70°"</text>
    <text x={junction.x} y="128" fill="#75155f">"50°"</text>
    <text class="working-out" x={junction.x} y="171">"(10 + 2×70) ÷ 3"</text>
  </svg>
}

view Tips(on.close) {
  <dialog.Dialog aria-labelledby="tips" on.close={on.close()}>
    <header>
      <h2 id="tips">"Tricks of the trade"</h2>
      <button class="ghost icon" aria-label="Close" on.click={on.close()}>
        <Icon name={icons.x}/>
      </button>
    </header>
    <p>"Every puzzle has one solution, and you never have to guess. Start at a thermometer."</p>
    <p>
      <b>"Range. "</b>
      "Nothing is colder than 10° or hotter than 70°. If two narrow pipes average 20°, they add up "
      "to 40, so neither can be over 30°. If one is an inlet, it's cold."
    </p>
    <p>
      <b>"Divisibility. "</b>
      "Two inlets on narrow pipes can only make 10°, 40° or 70°. If one pipe is wide, they make "
      "10°, 30°, 50° or 70°. And since averages are whole, two narrow pipes that mix on their own "
      "are both odd or both even."
    </p>
    <p>
      <b>"Ask the bathers. "</b>
      "One who's shivering stands under less than 40°, and one who's scalded under more. You never "
      "need that, but it can be a shortcut."
    </p>
    <p>
      <b>"Shortlists. "</b>
      "Note what a junction could be: temperatures (10 40 70), a range (25-40), a range in steps "
      "(10-70/3), or a mix of those, and add “even” or “odd” to thin it out. Hints start from your "
      "shortlists, and tell you if one is wrong. “Note these down” adds what a hint has found. Any "
      "other note is a jotting, which hints leave alone."
    </p>
    <h3>"Keys"</h3>
    <p>"The arrows move, two digits write a temperature, and Backspace rubs it out."</p>
    <shortcuts.Sheet commands={keys.commands}/>
  </dialog.Dialog>
}
