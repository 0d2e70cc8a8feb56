import ../game

// Stet's own notice stays dismissed while saves go on failing, so it would pass over later dives.
pub view SaveNotice() {
  if game.has_notice {
    <div class="notices">
      <div role="alert">
        "Your changes couldn't be saved on this device. "
        <button on.click={game.dismiss_notice()}>"Dismiss"</button>
      </div>
    </div>
  }
}
