// The calls that were made with one amount of sway, as a tally and a chart of their misses.
import ../rules/animal { Range }
import ../rules/call { Call, good_percent }
import ../rules/findings { Band }
import ../wording

// The chart's unit is a percentage point, with "too big" upward. Worse misses sit on its top edge.
const worst_drawn = 100
const first_column_x = 112
const column_width = 88

pub view BandCard(band: Band, calls: [Call], is_needed: Bool) {
  live tally = findings.tally(calls)

  <section class="band band-{band.name}" class.needed={is_needed}>
    <header>
      <h2>"{band.label} of sway"</h2>
      if is_needed { <span class="badge">"Enough"</span> }
    </header>
    <p>
      if findings.typical_miss(calls) is some(miss) {
        <b>"{@tally.good} of {@tally.total} good"</b> ", typically {miss}% off"
      } else {
        "No calls with this much sway"
      }
    </p>
    <svg viewBox="0 -110 334 238" role="img" aria-label="How far off each call was, by distance">
      <Axes/>
      for range in Range.all {
        <Column range={range} calls={calls.filter(call => call.animal.range() == range)}/>
      }
    </svg>
  </section>
}

view Axes() {
  <rect class="good-zone" x="68" y={-good_percent} width="266" height={2 * good_percent} rx="4"/>
  <path class="axis" d="M 68 0 H 334 M 68 {-worst_drawn} H 334 M 68 {worst_drawn} H 334"/>
  <g class="scale">
    <text x="60" y="-96">"≥ +100%"</text>
    <text x="60" y="-58">"Too big"</text>
    <text x="60" y="4">"Right"</text>
    <text x="60" y="66">"Too small"</text>
    <text x="60" y="104">"−100%"</text>
  </g>
}

// A column's dots go from the oldest on the left to the newest on the right.
view Column(range: Range, calls: [Call]) {
  live middle = F64(first_column_x + column_width * Int(range))
  live spacing = min(14.0, 70.0 / F64(max(calls.size, 1)))

  <g class="column-{range.name}">
    <text x={@middle} y="122">{range.label}</text>
    for i, call in calls key i {
      <circle
        class.good={call.is_good()}
        cx={@middle + @spacing * (F64(i) - F64(calls.size - 1) / 2.0)}
        cy={if call.is_too_big() { -min(call.miss(), worst_drawn) } else { call.miss() }}
        r="5.5"
      >
        <title>
          "{wording.length(call.animal.span)}, with {call.sway} cm of sway: {wording.miss(call)}"
        </title>
      </circle>
    }
  </g>
}
