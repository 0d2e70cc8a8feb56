// The distances at which the player keeps missing the same way.
import ../practicing
import ../rules/call { Call }
import ../rules/leans { leans_in }
import ../wording

pub view LeanList(calls: [Call], dives: Int) {
  <section class="leans" aria-label="Your lean">
    if leans_in(calls, dives) is some(leans) {
      if leans.is_empty() { <p>"You don't lean either way"</p> }
      for lean in leans key lean.range {
        <div class="lean">
          <p>{wording.lean(lean)}</p>
          <button on.click={practicing.start(lean.range)}>
            "Practice {wording.animals_at([lean.range])}"
          </button>
        </div>
      }
    } else {
      <p>"Three dives will show whether you lean"</p>
    }
  </section>
}
