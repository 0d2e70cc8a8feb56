import ../game
import ../rules/sizing { Sizing }
import ./size_slider { SizeSlider }

pub view SizingConsole(sizing: Sizing, takes_focus: Bool) {
  <form class="console sizing" on.submit={game.fire_lasers()}>
    <div class="prompt">
      <h2>"How big was it?"</h2>
      <p>"Drag to set its size against the diver. You swayed {sizing.sway} cm."</p>
    </div>
    <SizeSlider notch={sizing.notch()} on.set={game.set_guess(value)} autofocus={takes_focus}/>
    <button class="primary">"Fire the lasers"</button>
  </form>
}
