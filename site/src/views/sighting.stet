// The screen for a dive: the progress, the view outside, and a console for each step.
import ../game
import ../helm
import ../rules/dive { sightings_per_dive }
import ./look_console { LookConsole }
import ./sizing_console { SizingConsole }
import ./stage { Stage, measured_label }
import ./truth_console { TruthConsole }

pub view Sighting() {
  live number = game.dive.answers.size + if game.phase is :measuring(_) { 0 } else { 1 }
  live is_graded = game.phase is :measuring(measuring) and measuring.has_landed()
  live picture = match game.phase {
    :sizing(_) => "The octopus at the size that you've set, above a diver who is 2 m long"
    :measuring(_) => measured_label
    else => "An octopus among drifting specks"
  }

  // Whether "Skip" has the focus in this look, or had it as the look ended.
  var is_skip_chosen = false

  fn choose_skip(is_chosen: Bool) {
    if game.phase is :looking(_) { @is_skip_chosen = is_chosen }
  }

  fn skip() {
    game.skip_sighting()
    helm.stop_steering()
    choose_skip(false)
  }

  fn go_on() {
    game.go_on()
    choose_skip(false)
  }

  <div class="cockpit dive" class.has-skips={game.dive.skips_left() > 0}>
    <header class="bar">
      <h1>"Sighting {@number} of {sightings_per_dive}"</h1>
      <Pips graded={if @is_graded { @number } else { @number - 1 }} current={@number - 1}/>
      <button class="ghost" on.click={game.show_title()}>"Leave"</button>
    </header>
    <Stage label={@picture}/>
    match game.phase {
      :looking(look) => <LookConsole look={look} key={game.dive.skips_used()}/>
      :sizing(sizing) => <SizingConsole sizing={sizing} takes_focus={not @is_skip_chosen}/>
      :measuring(measuring) => {
        <TruthConsole
          call={measuring.call}
          has_landed={@is_graded}
          onward={if game.dive.is_finished() { "Surface" } else { "Next sighting" }}
          on.onward={go_on()}
        />
      }
      else => {}
    }
    // This outlasts the look's console, so a click or an Enter that comes late still finds it.
    if game.can_skip {
      <button
        class="skip"
        on.click={skip()}
        on.focus={choose_skip(true)}
        on.blur={choose_skip(false)}
      >
        "Skip ({game.dive.skips_left()} left)"
      </button>
    }
  </div>
}

view Pips(graded: Int, current: Int) {
  live calls = game.dive.calls()

  <ol class="pips" aria-label="This dive's calls">
    for i in 0..sightings_per_dive {
      if i < graded and @calls.get(i) is some(call) {
        <li class="grade-{call.grade().name}" aria-label={call.grade().label}></li>
      } else {
        <li aria-current={if i == current { some("step") } else { none }} aria-label="To come"></li>
      }
    }
  </ol>
}
