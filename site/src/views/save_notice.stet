import ../saving/notice

// Stet's own notice stays dismissed while saves go on failing, so it would pass over later dives.
pub view SaveNotice() {
  if notice.is_shown {
    <div class="notices">
      <div role="alert">
        "Your changes couldn't be saved on this device. "
        <button on.click={notice.dismiss()}>"Dismiss"</button>
      </div>
    </div>
  }
}
