// The controls along the top of the page.
import icons { Icon }
import ./darkroom
import ./links
import ./saving_pictures
import ./sites { Site }
import ./studio

pub view Toolbar() {
  <div class="toolbar">
    <select aria-label="Landing site" value={studio.site} on.change={studio.land_at(value)}>
      for site in Site.all {
        <option value={site.name}>{site.label}</option>
      }
    </select>
    <button
      class="icon"
      aria-label="Undo"
      data-tip="Undo"
      disabled={not studio.can_undo}
      on.click={studio.undo()}
    >
      <Icon name={icons.undo_2}/>
    </button>
    <button
      class="icon"
      aria-label="Redo"
      data-tip="Redo"
      disabled={not studio.can_redo}
      on.click={studio.redo()}
    >
      <Icon name={icons.redo_2}/>
    </button>
    <button aria-label="Copy link" on.click={links.copy_link()}>
      <Icon name={icons.link}/>
      <span class="wide-only">"Copy link"</span>
    </button>
    <button
      aria-label="Save picture"
      disabled={not darkroom.has_ground}
      aria-busy={saving_pictures.save_picture.running}
      on.click={saving_pictures.save_picture()}
    >
      <Icon name={icons.download}/>
      <span class="wide-only">"Save picture"</span>
    </button>
  </div>
}
