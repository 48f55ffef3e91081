import icons { Icon }
import ../coach
import ../focus
import ../game
import ../rules/explain
import ../rules/hint { Answer, Hint, Step, answer_of }
import ../rules/plumbing { name_of }

pub view Advice(advice: Hint) {
  <section class="panel advice" aria-label="The hint">
    match advice {
      :mistake(at) => <Mistake at={at}/>
      :wrong_note(at) => <WrongNote at={at}/>
      :lone_note(answer) => <LoneNote answer={answer}/>
      :chain(steps) => <Chain steps={steps}/>
    }
    <button class="ghost icon close" aria-label="Close the hint" on.click={coach.dismiss()}>
      <Icon name={icons.x}/>
    </button>
    <div id={focus.id_of(:hint_panel)} class="scroll-marker"></div>
  </section>
}

view Mistake(at: Int) {
  <h2>"Something's wrong"</h2>
  <p>"The temperature that you've pencilled in at {name_of(at)} can't fit the thermometers."</p>
  <button class="primary" on.click={coach.follow()}>"Rub it out"</button>
}

view WrongNote(at: Int) {
  <h2>"Something's wrong"</h2>
  <p>"Your note at {name_of(at)} leaves out its true temperature."</p>
  <button class="primary" on.click={coach.follow()}>"Rub it out"</button>
}

view LoneNote(answer: Answer) {
  <h2>"You've worked out {name_of(answer.at)}"</h2>
  <p>"Your note at {name_of(answer.at)} leaves only {answer.temperature}°, and it's right."</p>
  <button class="primary" on.click={coach.follow()}>"Pencil in {answer.temperature}°"</button>
}

view Chain(steps: [Step]) {
  live answer = answer_of(steps)
  live is_told = coach.steps_shown >= steps.size

  if steps.get(coach.steps_shown - 1) is some(step) {
    <h2>
      {explain.method_of(step).title}
      if steps.size > 1 { <small>" step {coach.steps_shown} of {steps.size}"</small> }
    </h2>
    <Explanation step={step}/>
  } else {
    <h2>"You can work out {name_of(@answer.at)}"</h2>
    <p>
      "Start with the pipes that meet at {name_of(steps[0].equation.junction)}. "
      "It takes {steps.size.with_noun("step", "steps")}."
    </p>
  }
  <div class="row">
    <button
      id={focus.id_of(:next_step)}
      class="primary"
      on.click={if @is_told { coach.follow() } else { coach.ask() }}
    >
      if @is_told {
        "Pencil in {@answer.temperature}°"
      } else if coach.steps_shown == 0 {
        "Show me how"
      } else {
        "Next step"
      }
    </button>
    if coach.can_note_down {
      <button on.click={coach.note_down()}>"Note these down"</button>
    }
    if coach.can_go_back {
      <button class="ghost" on.click={coach.go_back()}>"Previous step"</button>
    }
  </div>
}

view Explanation(step: Step) {
  <div class="working">
    for place, line in explain.working(step, game.puzzle.nodes) key place { <div>{line}</div> }
  </div>
  if explain.argument(step) is some(argument) { <p>{argument}</p> }
  <p><strong>{explain.conclusion(step, game.puzzle.nodes)}</strong></p>
}
