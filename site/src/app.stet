import ./helm
import ./views/title { Title }

view Page() {
  <main class="dark" on.keydown={helm.press_key(event)} on.keyup={helm.release_key(event)}>
    <Title/>
  </main>
}
