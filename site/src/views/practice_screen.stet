// The screen for practice: the tally and the choices, the view outside, and a console for each
// step.
import ../game
import ../keys
import ../practicing
import ../rules/animal { Range }
import ../rules/dive { Rail }
import ../rules/look { Look }
import ../rules/practice { Practice }
import ../rules/sizing { Notch }
import ./log { DiveLog }
import ./sighting { Sighting }
import ./size_slider { SizeSlider }
import ./stage { Stage, measured_label }
import ./title { Title }
import ./truth_console { TruthConsole }

pub view PracticeScreen(practice: Practice) {
  // Nothing here saves. Dragging is shared with a dive, so it has a way to `save_sighting`, but
  // that's proved to be called only during one. The other screens are never drawn with this one.
  claim never uses Storage.set except [game.save_sighting, DiveLog, Sighting, Title]

  live tally = practice.tally()
  live picture = if practice.round is :measuring(_) {
    measured_label
  } else if practice.is_ghost_on {
    "An octopus among drifting specks, and your ghost"
  } else {
    "An octopus among drifting specks"
  }

  <div class="cockpit practice">
    <header class="bar">
      <h1>"Practice"</h1>
      <p class="tally" role="status">"{@tally.good} of {@tally.total} good"</p>
      <Choices
        rail={practice.rail()}
        range={practice.deck.range}
        is_ghost_on={practice.is_ghost_on}
      />
      <button class="ghost" on.click={practicing.leave()}>"Leave"</button>
    </header>
    <Stage label={@picture}/>
    // This outlasts each console, and takes the focus back when its button goes.
    <div class="consoles" role="group" aria-label="Console" tabindex="-1" autofocus>
      match practice.round {
        :trying(look, notch) => <PracticeConsole look={look} notch={notch}/>
        :measuring(measuring) => {
          <TruthConsole
            call={measuring.call}
            has_landed={measuring.has_landed()}
            onward="Another"
            on.onward={practicing.change(it => it.deal(it.rail(), it.deck.range))}
          />
        }
      }
    </div>
  </div>
}

view Choices(rail: Rail, range: Range?, is_ghost_on: Bool) {
  <div class="settings">
    <label>
      "Rail"
      <select value={rail} on.change={practicing.change(it => it.deal(value, it.deck.range))}>
        for choice in Rail.all {
          <option value={choice.name}>"{choice.length} cm"</option>
        }
      </select>
    </label>
    <label>
      "Distance"
      <select
        value={range?.name else "any"}
        on.change={practicing.change(it => it.deal(it.rail(), Range.from_name(value)))}
      >
        <option value="any">"Any"</option>
        for choice in Range.all {
          <option value={choice.name}>{choice.label}</option>
        }
      </select>
    </label>
    <label>
      "Ghost"
      <input
        type="checkbox"
        role="switch"
        checked={is_ghost_on}
        on.change={practicing.change(it => { it.is_ghost_on = checked })}
      />
    </label>
  </div>
}

view PracticeConsole(look: Look, notch: Notch) {
  <form class="console trying" on.submit={practicing.change(it => it.fire())}>
    <div class="prompt">
      <h2>"How big is it?"</h2>
      <p class="rule">"Size is the slide divided by the shift, in the animal's own widths."</p>
      <p class="how">
        "Drag the water, or hold A and D. Sway: " <b class="sway">"{look.sway()} cm"</b>
      </p>
    </div>
    <SizeSlider
      notch={notch}
      on.set={practicing.change(it => it.set_notch(value))}
      on.keydown={keys.keep_arrows(event)}
    />
    <button class="primary">"Fire the lasers"</button>
  </form>
}
