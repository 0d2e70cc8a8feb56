// The dive log, which says how much sway the player needs.
import widgets/dialog
import ../game
import ../practicing
import ../rules/animal { Range }
import ../rules/call { Call, good_percent }
import ../rules/findings { Band }
import ../rules/leans { slight_percent }
import ../rules/logbook { recent_dives }
import ../saving/dive_log
import ../wording
import ./band_card { BandCard }
import ./dive_button { DiveButton }
import ./dive_record { DiveRecord }
import ./lean_list { LeanList }

pub view DiveLog() {
  live dives = dive_log.logbook.dives
  live unreadable = dive_log.logbook.unreadable.size

  <header class="bar log-bar">
    <button class="plain brand" on.click={game.show_title()}>
      "How big was that " <em>"octopus"</em> "?"
    </button>
    <div class="row">
      <button on.click={practicing.start(none)}>"Practice"</button>
      <DiveButton/>
    </div>
  </header>
  <div class="log">
    if @unreadable > 0 {
      <p class="alert warning" role="status">
        "{@unreadable.with_noun("saved dive", "saved dives")} couldn't be read"
      </p>
    }
    if dive_log.unsaved_count > 0 {
      <p class="alert warning" role="status">
        "{dive_log.unsaved_count.with_noun("dive isn't", "dives aren't")} saved"
      </p>
    }
    if @dives.is_empty() {
      <hgroup>
        <h1 tabindex="-1" autofocus>
          if @unreadable > 0 { "No dives to show" } else { "The log is empty" }
        </h1>
        <p>"Finish a dive, and it will show how much sway you need."</p>
      </hgroup>
    } else {
      <Findings calls={dive_log.logbook.recent_calls()} dives={min(@dives.size, recent_dives)}/>
      <DiveRecord dives={@dives} key={@dives.size}/>
    }
    if not dive_log.logbook.is_empty() {
      <footer>
        <p>"The log is kept in this browser only."</p>
        <button class="ghost" on.click={await offer_to_erase()}>"Erase the log"</button>
      </footer>
    }
  </div>
}

fn offer_to_erase() {
  is_sure = await dialog.confirm(
    "Erase the log?",
    detail: "Every dive in it will be gone for good.",
    accept: "Erase",
    is_destructive: true,
  )
  if is_sure { dive_log.erase() }
}

view Findings(calls: [Call], dives: Int) {
  live headline = findings.headline(calls)
  live words = wording.headline(@headline)

  <hgroup>
    <p class="eyebrow">
      if dives == 1 { "A first estimate, from one dive" } else { "From your last {dives} dives" }
    </p>
    <h1 tabindex="-1" autofocus>
      {@words.opening}
      if @words.figure is some(figure) { <em>{figure}</em> {@words.ending} }
    </h1>
  </hgroup>
  <LeanList calls={calls} dives={dives}/>
  <details class="workings">
    <summary>"How this is worked out"</summary>
    <p>
      "A good call is within {good_percent}% of the real size. A sway is enough when it has at "
      "least three calls, and two in three are good, both at that sway and with your wider ones "
      "counted in. “By distance” gives the narrowest that's enough for those animals alone. If "
      "there's none, it asks for more dives when no sway has three calls there, or when your widest "
      "there has only one or two, all good."
    </p>
    <p>
      "A sway holds at a distance when you've made calls there, and two in three are good, unless "
      "“By distance” says that nothing is enough there, or gives a wider sway. Of the sways that "
      "are enough and hold somewhere, the headline takes the one that holds at the most distances, "
      "and the narrowest on a tie."
    </p>
    <p>
      "You lean at a distance when at least three in four of your calls there are over "
      "{slight_percent}% off in the same direction. The figure is the median of those misses."
    </p>
  </details>
  <div class="bands">
    for band in Band.all {
      <BandCard
        band={band}
        calls={calls.filter(call => band.includes(call))}
        is_needed={@headline.badged_band() == band}
      />
    }
  </div>
  <section class="by-distance">
    <h2>"By distance"</h2>
    <dl class="ranges">
      for range in Range.all {
        <div>
          <dt>"{range.label} animals"</dt>
          <dd>{wording.need(findings.need_at(range, calls))}</dd>
        </div>
      }
    </dl>
  </section>
}
