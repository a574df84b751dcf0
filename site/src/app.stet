import icons { Icon }
import widgets/shortcuts
import widgets/tabs
import widgets/toasts
import widgets/tooltips
import ./lab
import ./state/brushing
import ./state/changes
import ./state/studies
import ./views/days { Days }
import ./views/effect { Effect }
import ./views/glance { Glance }
import ./views/levels { Levels }
import ./views/nest { Nest }
import ./views/overview { OverviewPanel }
import ./views/paste { PasteDialog }
import ./views/trail { Trail }
import ./views/unopened { Unopened }
import ./views/unsaved { Unsaved }
import ./views/warnings { Warnings }
import ./views/write_up { WriteUp }
import ./words/phrases

type Command = undo | redo

const commands: List<shortcuts.Command<Command>> = [
  shortcuts.Command { id: :undo, label: "Undo", keys: "mod+z" },
  shortcuts.Command { id: :redo, label: "Redo", keys: "mod+shift+z" },
]

view Page() {
  var keys = shortcuts.Listener()
  var is_pasting = false

  fn press(event: KeyEvent) {
    if event.key == "Escape" { brushing.cancel() }
    match @keys.press(event, commands) else return {
      :undo => changes.go_back()
      :redo => changes.go_forward()
    }
  }

  <main on.keydown={press(event)}>
    <header class="masthead">
      <h1>"Cells, Dishes " <em>"and"</em> " Days"</h1>
      <tabs.Tabs
        id="studies"
        class="studies"
        aria-label="Studies"
        items={studies.sources}
        selected={lab.source}
        on.select={lab.open(value)}
      >
        view label(source) { {source.title()} }
      </tabs.Tabs>
      <button class="primary" on.click={@is_pasting = true}>
        <Icon name={icons.clipboard_paste}/>"Paste data"
      </button>
    </header>
    <Unopened/>
    <tabs.Panel id="studies" class="dashboard">
      <div class="bench">
        <Story/>
        if lab.overview is some(all) { <OverviewPanel all={all}/> }
        <Nest/>
        <Glance/>
      </div>
      <div class="conclusion">
        <Effect/>
        <Warnings/>
      </div>
      <div class="details">
        <Trail/>
        <Days/>
        <Levels/>
        <WriteUp/>
      </div>
    </tabs.Panel>
    <Unsaved/>
    if @is_pasting { <PasteDialog on.close={@is_pasting = false}/> }
    <toasts.ToastList class="toasts"/>
    <tooltips.Tooltips/>
  </main>
}

view Story() {
  <p class="story">
    <strong>"{phrases.design(lab.study)}. "</strong>
    if lab.source is :sample(sample) { "They're made up. {sample.story()}" }
    if lab.headings is some(chosen) { "Sizes are from “{chosen.size}”." }
  </p>
}
