// Every change to the notebook goes through here, as a step that can be undone. A new kind of
// change needs only `make`, which sees to a reason that's being typed and to a brush that's held.
import extra/undo
import ../data/notebook { Notebook }
import ./brushing
import ./reasons
import ./saving
import ./studies

var history = undo.History<Notebook>.new(max_steps: 200)

pub live can_undo = @history.can_undo()
pub live can_redo = @history.can_redo()

pub fn make(change: fn(edit Notebook)) {
  revise(it => {
    // A sample stands in for a table that can't be read, and it's the sample that's being changed.
    it.open = studies.opened.source
    @history.change(edit it, change)
    true
  })
}

pub fn go_back() { revise(it => @history.undo(edit it)) }

pub fn go_forward() { revise(it => @history.redo(edit it)) }

// `step` returns false if it had nothing to do.
fn revise(step: fn(edit Notebook) -> Bool) {
  // The reason was typed first, so it's the earlier step.
  reasons.save()
  var revised = saving.current()
  if not step(edit revised) { return }

  // A brush that's still held was drawn over the notebook as it used to be.
  brushing.cancel()
  saving.save(revised)
}

// Another tab has saved. Undo would now erase its work, and it may have moved the reason's row.
pub fn catch_up() {
  brushing.cancel()
  @history.clear()
  reasons.save()
}
