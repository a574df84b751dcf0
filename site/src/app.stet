import widgets/tabs
import ./data/notebook { Source }
import ./data/samples { Sample }
import ./lab
import ./views/effect { Effect }
import ./views/warnings { Warnings }
import ./words/phrases

view Page() {
  live sources = Sample.all.map(sample => Source.sample(sample))

  <main>
    <header class="masthead">
      <h1>"Cells, Dishes " <em>"and"</em> " Days"</h1>
      <tabs.Tabs
        id="studies"
        class="studies"
        aria-label="Studies"
        items={@sources}
        selected={lab.source}
        on.select={lab.open(value)}
      >
        view label(source) { {source.title()} }
      </tabs.Tabs>
    </header>
    <tabs.Panel id="studies" class="dashboard">
      <div class="bench">
        <Story/>
      </div>
      <div class="conclusion">
        <Effect/>
        <Warnings/>
      </div>
    </tabs.Panel>
  </main>
}

view Story() {
  <p class="story">
    <strong>"{phrases.design(lab.study)}. "</strong>
    if lab.source is :sample(sample) { "They're made up. {sample.story()}" }
  </p>
}
