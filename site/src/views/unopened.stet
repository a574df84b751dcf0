// Saved work that the page can't open is never passed over in silence.
import browser
import ../state/saving
import ../state/studies

pub view Unopened() {
  if saving.is_damaged {
    <div class="alert warning row" role="alert">
      <p>"Your saved work can't be read. Save a backup before you change anything."</p>
      <BackupButton/>
    </div>
  } else if studies.saved_table is :refused(text, problem) {
    <div class="alert warning row" role="alert">
      <p>"Your saved table can't be opened. {problem.message}"</p>
      <button class="small" on.click={Files.download(File([text], "table.txt"))}>
        "Save the table"
      </button>
      <BackupButton/>
    </div>
  }
}

view BackupButton() {
  <button
    class="small"
    data-tip="All that's saved, with your exclusions and their reasons"
    on.click={Files.download(File([saving.saved_text()], "notebook.json"))}
  >
    "Save a backup"
  </button>
}
