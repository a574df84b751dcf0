// Work that the page failed to save is never held in silence, so this can't be dismissed.
import ../state/saving
import ./write_up

pub view Unsaved() {
  if saving.is_unsaved {
    <div class="alert unsaved" role="alert">
      <p>
        <strong>"Your latest changes couldn't be saved. "</strong>
        "Reloading or closing this page will lose that work."
      </p>
      <button class="primary small" on.click={write_up.download_record()}>"Save the record"</button>
    </div>
  }
}
