// What a person takes away: the written record, and the numbers behind it.
import browser
import icons { Icon }
import extra/code_view
import widgets/tabs
import ../lab
import ../rules/survey { Overview }
import ../words/record
import ../words/spreadsheets
import ./dish_table { DishTable }

table Part | label: Str {
  record   | "Record of exclusions"
  dishes   | "Every dish"
}

live title: Text = if lab.source is :sample(sample) {
  "{sample.title} (made up)"
} else {
  "Pasted data"
}

live text =
  record.write(@title, lab.study, lab.survey, lab.contrast.treated, headings: lab.headings)

pub fn download_record() { Files.download(File([@text], "exclusions.txt")) }

fn download_cells() {
  Files.download(File([spreadsheets.cell_table(lab.study, lab.survey.ledger)], "cells.csv"))
}

fn download_overview(all: Overview) {
  Files.download(File([spreadsheets.overview_table(lab.study, all)], "overview.csv"))
}

pub view WriteUp() {
  var shown = Part.record

  <section class="panel">
    <header>
      <h2>"For your notebook"</h2>
      <div class="row">
        <button class="small" on.click={download_record()}>
          <Icon name={icons.download}/>"Save the record"
        </button>
        <button class="small" on.click={download_cells()}>
          <Icon name={icons.download}/>"Save every cell"
        </button>
        if lab.overview is some(all) {
          <button class="small" on.click={download_overview(all)}>
            <Icon name={icons.download}/>"Save the overview"
          </button>
        }
      </div>
    </header>
    <tabs.Tabs
      id="write-up"
      aria-label="Write-up"
      items={Part.all}
      selected={@shown}
      on.select={@shown = value}
    >
      view label(part) { {part.label} }
    </tabs.Tabs>
    <tabs.Panel id="write-up" class="part">
      match @shown {
        :record => <code_view.Code
          text={@text}
          title="exclusions.txt"
          line_numbers={false}
          wrap={true}
        />
        :dishes => <DishTable/>
      }
    </tabs.Panel>
  </section>
}
