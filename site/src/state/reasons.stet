// The reason that's being typed. Saving it at each key would redo the whole analysis, and leave a
// step to undo for each letter. So it's held here until its field is left, the notebook is about to
// change, or the page is put away.
import ../data/notebook { Source }
import ../rules/exclusion { Exclusion, Filter }
import ./changes
import ./studies

data Typed { source: Source, filter: Filter, text: Text }

var typed: Typed? = none

pub fn shown_for(exclusion: Exclusion) -> Text {
  if @typed is some(held) and held.filter == exclusion.filter { return held.text }
  exclusion.reason
}

pub fn hold(filter: Filter, text: Str) {
  @typed = Typed { source: studies.opened.source, filter, text }
}

pub fn save() {
  // It's taken first, so the change that saves it finds no reason waiting.
  held = @typed.take() else return
  changes.make(it => {
    if edit it.work.get(held.source) is some(own) { own.give_reason(held.filter, held.text) }
  })
}

task save_on_leaving {
  loop {
    await Window.wait_for(["pagehide", "visibilitychange"])
    save()
  }
}
