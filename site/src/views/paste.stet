// The dialog in which someone brings in a table of their own.
import icons { Icon }
import uploads
import extra/code_view
import widgets/dialog
import ../data/columns { Columns }
import ../data/pasted { Table }
import ../lab
import ../rules/comparison { Contrast }
import ../state/studies
import ../words/preview

const example =
  "day,treatment,dish,area (µm²)\nMon,Control,A,412.5\nMon,Control,A,388.1\nMon,Drug,A,471.9"

data Picked { headings: List<Text>, columns: Columns }

// These are kept outside the dialog, so that a stray Escape doesn't lose them.
var text = ""
var picked: Picked? = none

pub view PasteDialog(on.close) {
  var is_unreadable = false
  live headings = pasted.headings(@text)

  action open_file(files: List<File>) {
    restart if running

    contents = await Files.read_text(files.first() else return)
    @is_unreadable = contents is none
    @text = contents else return
  }

  fn accept(table: Table, contrast: Contrast) {
    lab.open_table(table, contrast)
    @text = ""
    @picked = none
    on.close()
  }

  <dialog.Dialog class="paste" aria-label="Paste your own data" on.close={on.close()}>
    <uploads.DropZone class="stack" on.files={open_file(value)}>
      <div class="row">
        <h2>"Paste your own data"</h2>
        <uploads.FileButton
          class="end small"
          accept=".csv,.tsv,.txt"
          multiple={false}
          on.files={open_file(value)}
        >
          <Icon name={icons.folder_open}/>"Open a file"
        </uploads.FileButton>
      </div>
      <p class="note">
        "Copy a table from a spreadsheet, with a row of headings and then a row for each cell. A day is one independent experiment. Nothing leaves this browser."
      </p>
      <code_view.CodeField
        aria-label="Your table"
        placeholder={example}
        autofocus
        value={edit @text}
        on.input={@is_unreadable = false}
      />
      if @is_unreadable {
        <p class="alert warning" role="alert">
          "That file isn't UTF-8 text. Save it as “CSV UTF-8”, or paste its cells."
        </p>
      }
      // New headings start this over, with a new guess at the columns.
      <Mapping
        key={@headings.join("\n")}
        headings={@headings}
        on.accept={accept(value.0, value.1)}
        on.cancel={on.close()}
      />
    </uploads.DropZone>
  </dialog.Dialog>
}

fn first_choice(headings: [Text]) -> Columns {
  if @picked is some(earlier) and earlier.headings == headings { return earlier.columns }
  columns.guess(headings)
}

view Mapping(headings: List<Text>, on.accept: (Table, Contrast), on.cancel) {
  var chosen = first_choice(headings)
  live table = Table { text: @text, columns: @chosen }
  live found = preview.of(@table)

  if not headings.is_empty() {
    <div class="roles" on.change={@picked = Picked { headings, columns: @chosen }}>
      <ColumnPicker label="Day" headings={headings} column={edit @chosen.day}/>
      <ColumnPicker label="Treatment" headings={headings} column={edit @chosen.treatment}/>
      <ColumnPicker
        label="Dish"
        headings={headings}
        column={edit @chosen.dish}
        blank="One of each"
      />
      <ColumnPicker label="Size" headings={headings} column={edit @chosen.size}/>
    </div>
  }
  if not @text.is_blank() {
    match @found.outcome {
      :ready(summary, _) => <p class="alert success" role="status">{summary}</p>
      :refused(problem) => <p class="alert warning" role="status">{problem.message}</p>
    }
    for doubt in @found.doubts { <p class="alert warning" role="status">{doubt}</p> }
  }
  <div class="row">
    if studies.saved_table is not :missing {
      <p class="note">"This replaces your earlier table and its exclusions."</p>
    }
    <button type="button" class="end" on.click={on.cancel()}>"Cancel"</button>
    <button
      type="button"
      class="primary"
      disabled={@found.outcome is :refused(_)}
      on.click={if @found.outcome is :ready(_, contrast) { on.accept((@table, contrast)) }}
    >
      "Use this table"
    </button>
  </div>
}

view ColumnPicker(label: Str, headings: List<Text>, edit column: Size?, blank: Str = "Choose…") {
  <label>
    {label}
    <select value={edit @column}>
      <option value="">{blank}</option>
      for i, heading in headings key i { <option value="{i}">{heading}</option> }
    </select>
  </label>
}
