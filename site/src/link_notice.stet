// Says that the drawing is a link's, to someone who has their own to lose.
import ./keeping
import ./studio

pub view LinkNotice() {
  if studio.shows_link and keeping.has_saved {
    <section id="link-notice" aria-label="Shared drawing">
      <p role="status">
        <b>"This is a shared drawing."</b>
        " Changes to it aren't saved, and keeping it replaces yours."
      </p>
      <div class="choices">
        <button class="small" on.click={studio.keep_link()}>"Keep as mine"</button>
        <button class="small" on.click={studio.leave_link()}>"Back to mine"</button>
      </div>
    </section>
  }
}
