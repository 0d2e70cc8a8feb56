// The screen for a dive: the progress, the view outside, and a console for each step.
import ../game
import ../rules/dive { sightings_per_dive }
import ./look_console { LookConsole }
import ./sizing_console { SizingConsole }
import ./stage { Stage }

pub view Sighting() {
  live picture = match game.phase {
    :sizing(_) => "The octopus at the size that you've set, above a diver who is 2 m long"
    else => "An octopus among drifting specks"
  }

  <div class="cockpit">
    <header class="bar">
      <h1>"Sighting {game.dive.answers.size + 1} of {sightings_per_dive}"</h1>
    </header>
    <Stage label={@picture}/>
    match game.phase {
      :looking(look) => <LookConsole look={look}/>
      :sizing(sizing) => <SizingConsole sizing={sizing}/>
      else => {}
    }
  </div>
}
