import icons { Icon }
import ../game
import ../rules/animal { spans_away }
import ../rules/call { Call }
import ../wording

// The button waits for the lasers, so that a double click can't skip the truth.
pub view TruthConsole(call: Call, has_landed: Bool, onward: Str, on.onward) {
  <section class="console truth" aria-label="The truth">
    <div class="prompt" role="status">
      if has_landed {
        <h2 class="grade-{call.grade().name}">{call.grade().label}</h2>
        <p>
          "It's " <b class="real">"{wording.length(call.animal.span)}"</b> " across. You said "
          <b class="guessed">{wording.length(call.guess)}</b> ", which is {wording.miss(call)}."
        </p>
        <p class="lesson">{wording.lesson(call)}</p>
      } else {
        <h2>"Measuring…"</h2>
        <p>"The two lasers are parallel, so their dots land 10 cm apart at any distance."</p>
      }
    </div>
    if has_landed {
      <FromAbove real={call.animal.distance()} guessed={call.guess * spans_away}/>
      <div class="onward">
        <button class="primary" autofocus on.click={on.onward()}>
          {onward}
          <Icon name={icons.arrow_right}/>
        </button>
        if call.sway > 0 { <button on.click={game.show_sway()}>"Show me"</button> }
        <small>"Sway again to learn how this size shifts."</small>
      </div>
    }
  </section>
}

// Both animals fill the same wedge of the view, which is why they'd look alike.
view FromAbove(real: Int, guessed: Int) {
  live scale = 270.0 / F64(max(real, guessed))
  live wedge = 290.0 / F64(2 * spans_away)

  <svg
    class="from-above"
    viewBox="-62 -64 410 128"
    role="img"
    aria-label="It's {wording.length(real)} away. At your size, it would be {wording.length(guessed)} away."
  >
    <path class="wedge" d="M 0 0 L 290 {-@wedge} V {@wedge} Z"/>
    <g class="submarine">
      <path d="M -56 -8 L -46 0 L -56 8 Z"/>
      <rect x="-48" y="-10" width="48" height="20" rx="10"/>
      <rect class="hatch" x="-31" y="-4" width="15" height="8" rx="4"/>
    </g>
    <text x="-28" y="29">"From above"</text>
    <Place
      kind="guessed"
      x={F64(guessed) * @scale}
      side={1.0}
      label="You: {wording.length(guessed)} away"
    />
    <Place kind="real" x={F64(real) * @scale} side={-1.0} label="{wording.length(real)} away"/>
  </svg>
}

view Place(kind: Literal, x: F64, side: F64, label: Str) {
  live half_span = x / F64(2 * spans_away)

  <g class={kind}>
    <path d="M {x} {-@half_span} V {@half_span}"/>
    <text x={max(x, 62.0)} y={side * (max(@half_span, 10.0) + 11.0) + 4.0}>{label}</text>
  </g>
}
