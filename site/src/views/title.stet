import widgets/dialog
import ../game
import ../practicing
import ../saving/dive_log
import ../saving/unfinished
import ./dive_button { DiveButton }
import ./stage { Stage }

pub view Title() {
  <div class="cockpit opening">
    <hgroup>
      <h1>"How big was that " <em>"octopus"</em> "?"</h1>
      <p>"With nothing familiar nearby, these three look the same size. Then the camera moves."</p>
    </hgroup>
    <Stage label="Three octopuses that look the same size, but are 60 cm, 1.8 m and 5.4 m across"/>
    <section class="console">
      <ol class="steps">
        <li>
          <b>"Sway"</b>
          "Try it: drag the water, or hold ← and →. Small, near things shift most."
        </li>
        <li><b>"Size it"</b> "After six seconds, set the animal's size against a diver."</li>
        <li>
          <b>"Measure"</b> "Two laser dots, 10 cm apart, land on its body and tell the truth."
        </li>
      </ol>
      <div class="choices">
        if dive_log.is_unreadable {
          <p class="alert warning" role="status">"Your saved log couldn't be read"</p>
        }
        <DiveButton autofocus/>
        <div class="row">
          <button on.click={practicing.start(none)}>"Practice"</button>
          if unfinished.resumable_at is not none {
            <button on.click={await offer_to_start_over()}>"Start over"</button>
          }
          if not dive_log.logbook.is_empty() {
            <button on.click={game.show_log()}>"Dive log"</button>
          }
        </div>
      </div>
    </section>
  </div>
}

fn offer_to_start_over() {
  is_sure = await dialog.confirm(
    "Discard this dive?",
    detail: "Its answers so far will be gone for good, and a new dive will begin.",
    accept: "Discard",
    is_destructive: true,
  )
  if is_sure { game.start_dive() }
}
