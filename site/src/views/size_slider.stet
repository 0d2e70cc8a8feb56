import ../rules/sizing { Notch, last_notch, size_at }
import ../wording

pub view SizeSlider(notch: Notch, on.set: Notch, ...input) {
  live guess = wording.length(size_at(notch))

  <div class="guess">
    <p><strong>{@guess}</strong> " across"</p>
    <input
      type="range"
      aria-label="Its size"
      aria-valuetext={@guess}
      min="0"
      max={last_notch}
      value={notch}
      on.input={on.set(value)}
      ...
    />
  </div>
}
