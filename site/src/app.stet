import icons { Icon }
import widgets/tabs
import ./data/notebook { Source }
import ./data/samples { Sample }
import ./lab
import ./views/effect { Effect }
import ./views/paste { PasteDialog }
import ./views/warnings { Warnings }
import ./words/phrases

view Page() {
  var is_pasting = false
  live samples = Sample.all.map(sample => Source.sample(sample))
  live sources = if lab.has_table { @samples + [Source.pasted] } else { @samples }

  <main>
    <header class="masthead">
      <h1>"Cells, Dishes " <em>"and"</em> " Days"</h1>
      <tabs.Tabs
        id="studies"
        class="studies"
        aria-label="Studies"
        items={@sources}
        selected={lab.source}
        on.select={lab.open(value)}
      >
        view label(source) { {source.title()} }
      </tabs.Tabs>
      <button class="primary" on.click={@is_pasting = true}>
        <Icon name={icons.clipboard_paste}/>"Paste data"
      </button>
    </header>
    <tabs.Panel id="studies" class="dashboard">
      <div class="bench">
        <Story/>
      </div>
      <div class="conclusion">
        <Effect/>
        <Warnings/>
      </div>
    </tabs.Panel>
    if @is_pasting { <PasteDialog on.close={@is_pasting = false}/> }
  </main>
}

view Story() {
  <p class="story">
    <strong>"{phrases.design(lab.study)}. "</strong>
    if lab.source is :sample(sample) { "They're made up. {sample.story()}" }
  </p>
}
