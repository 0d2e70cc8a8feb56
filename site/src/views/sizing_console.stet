import ../game
import ../rules/sizing { Sizing, last_notch }
import ../wording

pub view SizingConsole(sizing: Sizing) {
  live guess = wording.length(sizing.guess())

  <form class="console sizing" on.submit={game.fire_lasers()}>
    <div class="prompt">
      <h2>"How big was it?"</h2>
      <p>"Drag to set its size against the diver. You swayed {sizing.sway} cm."</p>
    </div>
    <div class="guess">
      <p><strong>{@guess}</strong> " across"</p>
      <input
        type="range"
        aria-label="Its size"
        aria-valuetext={@guess}
        min="0"
        max={last_notch}
        value={Int(sizing.notch())}
        on.input={game.set_guess(value)}
        autofocus
      />
    </div>
    <button class="primary">"Fire the lasers"</button>
  </form>
}
