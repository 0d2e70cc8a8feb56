import ./game
import ./helm
import ./views/log { DiveLog }
import ./views/sighting { Sighting }
import ./views/title { Title }

view Page() {
  <main class="dark" on.keydown={helm.press_key(event)} on.keyup={helm.release_key(event)}>
    match game.phase {
      :title => <Title/>
      :log => <DiveLog/>
      else => <Sighting/>
    }
  </main>
}
