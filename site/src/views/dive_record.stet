// One dive from the log, as a group portrait and a table.
import browser
import fields
import icons { Icon }
import extra/data_table
import ../game
import ../paint/easel
import ../paint/portrait
import ../rules/call { Call }
import ../rules/dive { Dive }
import ../rules/findings
import ../wording

pub view DiveRecord(dives: [Dive]) {
  var chosen = dives.size - 1
  live calls = dives.get(@chosen)?.calls() else []
  live skips = dives.get(@chosen)?.skips_used() else 0

  <section class="record">
    <header>
      <h2>"Who you met"</h2>
      <select aria-label="Dive" value={edit @chosen}>
        for i, dive in reverse dives key i {
          score = findings.tally(dive.calls())
          <option value={i}>"Dive {i + 1}: {score.good} of {score.total} good"</option>
        }
      </select>
    </header>
    if @skips > 0 {
      <p class="skipped">"{@skips.with_noun("sighting", "sightings")} skipped"</p>
    }
    <Portrait calls={@calls}/>
    <p class="scroll-hint">"Scroll sideways to see all nine" <Icon name={icons.arrow_right}/></p>
    <CallTable calls={@calls}/>
  </section>
}

view Portrait(calls: [Call]) {
  fn paint(canvas: HTMLCanvasElement) {
    (pen, frame) = easel.prepare(canvas) else return
    portrait.paint_portrait(pen, frame, calls, game.seconds)
  }

  <div class="portrait" tabindex="0" role="group" aria-label="Group portrait">
    <canvas
      role="img"
      aria-label="This dive's animals beside a diver, all to one scale"
      on.mount={
        loop {
          paint(element)
          _ = await Window.next_frame()
        }
      }
    ></canvas>
  </div>
}

// The table sorts by these numbers, and its cells put them into words.
data Row is fields.Fields {
  number: Int,
  distance: Int,
  sway: Int,
  span: Int,
  guess: Int,
  miss: Int,
}

fn row_of(index: Int, call: Call) -> Row {
  Row {
    number: index + 1,
    distance: call.animal.distance(),
    sway: call.sway,
    span: call.animal.span,
    guess: call.guess,
    miss: call.miss(),
  }
}

view CallTable(calls: [Call]) {
  live columns = [
    data_table.column("number", "Sighting"),
    data_table.column("distance", "Distance", cell_class: "distance"),
    data_table.column("sway", "Sway", cell_class: "length"),
    data_table.column("span", "Real size", cell_class: "length"),
    data_table.column("guess", "You said", cell_class: "length"),
    data_table.column("miss", "Miss", cell_class: "miss"),
  ]
  live rows = List.filled_by(calls.size, i => row_of(i, calls[i]))
  live table = data_table.table(@rows, row => "{row.number}", @columns)

  <data_table.Table table={@table} label="This dive's calls">
    view cell(row, field) {
      call = calls.get(row.number - 1) else return
      match field {
        "distance" => "{call.animal.range().label}, {wording.length(row.distance)}"
        "sway" => "{row.sway} cm"
        "span" => "{wording.length(row.span)}"
        "guess" => "{wording.length(row.guess)}"
        "miss" => <span class="grade-{call.grade().name}">{wording.miss(call)}</span>
        else => "{row.number}"
      }
    }
  </data_table.Table>
}
