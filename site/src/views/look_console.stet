import ../rules/dive { Rail }
import ../rules/look { Look, look_seconds }

pub view LookConsole(look: Look) {
  live rail = look.carriage.rail

  <section class="console look" aria-label="Look" tabindex="-1" autofocus>
    <div class="prompt">
      <h2>"{@rail.label} rail: {@rail.length} cm"</h2>
      <p role="status">
        if look.has_started {
          "The more it shifts, the nearer and smaller it is."
        } else {
          "Drag the water, or hold ← and →. The clock starts when you do."
        }
      </p>
    </div>
    <RailGauge look={look}/>
    <dl class="dials">
      <div><dt>"Sway"</dt><dd class="sway">"{look.sway()} cm"</dd></div>
      <div><dt>"Time left"</dt><dd role="timer">"{look.seconds_left.to_fixed(1)} s"</dd></div>
    </dl>
    <div class="fuse" style.width="{100.0 * look.seconds_left / look_seconds}%"></div>
  </section>
}

// The gauge's unit is a centimeter, and it has room for the longest rail.
view RailGauge(look: Look) {
  live reach = look.carriage.rail.reach()
  live longest = Rail.long.reach()

  <svg class="rail" viewBox="-46 -9 92 16" aria-hidden="true">
    <path class="track" d="M {-@longest} 0 H {@longest}"/>
    for tick in -4..=4 {
      <path class="tick" d="M {10 * tick} 4 v 1.5"/>
    }
    <path class="stops" d="M {-@reach} -2.5 v 5 m 0 -2.5 H {@reach} m 0 -2.5 v 5"/>
    <path class="covered" d="M {look.leftmost} 0 H {look.rightmost}"/>
    <g class="camera" transform="translate({look.carriage.x} 0)">
      <path class="beam" d="M -1 -2 L -3.6 -9 H 3.6 L 1 -2 Z"/>
      <path d="M -1 -1.5 L -1.7 -3.6 H 1.7 L 1 -1.5 Z"/>
      <rect x="-2.3" y="-1.7" width="4.6" height="3.6" rx="0.9"/>
    </g>
  </svg>
}
