import ./game
import ./helm
import ./views/sighting { Sighting }
import ./views/title { Title }

view Page() {
  <main class="dark" on.keydown={helm.press_key(event)} on.keyup={helm.release_key(event)}>
    if game.phase is :title { <Title/> } else { <Sighting/> }
  </main>
}
