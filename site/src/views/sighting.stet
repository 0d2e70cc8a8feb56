// The screen for a dive: the progress, the view outside, and a console for each step.
import ../game
import ../rules/dive { sightings_per_dive }
import ./look_console { LookConsole }
import ./sizing_console { SizingConsole }
import ./stage { Stage }

pub view Sighting() {
  <div class="cockpit">
    <header class="bar">
      <h1>"Sighting {game.dive.answers.size + 1} of {sightings_per_dive}"</h1>
    </header>
    <Stage label="An octopus among drifting specks"/>
    match game.phase {
      :looking(look) => <LookConsole look={look}/>
      :sizing(sizing) => <SizingConsole sizing={sizing}/>
      else => {}
    }
  </div>
}
