// The page's state, and every way to change it.
import extra/undo
import ./data/notebook { Notebook, Source, Work, default_contrast }
import ./data/pasted { Table }
import ./drawing/brush { Brush }
import ./drawing/scale { Scale }
import ./rules/comparison { Contrast }
import ./rules/exclusion { Exclusion, Filter }
import ./rules/overview { survey }
import ./rules/tally
import ./state/saving
import ./state/studies

// Saving at each key would redo the whole analysis, and leave a step to undo for each letter.
data TypedReason { source: Source, filter: Filter, text: Text }

var history = undo.History<Notebook>.new(max_steps: 200)
var brush: Brush? = none
var typed_reason: TypedReason? = none

// The day that the next typed range is for, or none for all days.
pub var range_day: Size? = none

pub live can_undo = @history.can_undo()
pub live can_redo = @history.can_redo()

pub live source = studies.opened.source
pub live study = studies.opened.study
pub live headings = studies.opened.headings

live work = (saving.work.get(@source) else Work {}).fitted_to(@study)
pub live sizes = comparison.sizes(@study.cells)

// What's under the brush counts at once, so that the whole page shows what letting go would do.
pub live draft = if @brush is some(held) { held.filter } else { none }

pub live exclusions = if @draft is some(filter) {
  @work.exclusions + [Exclusion { filter }]
} else {
  @work.exclusions
}

pub live contrast = @work.contrast else default_contrast(@study)
live control = @contrast.control
pub live overview = survey(@study, @exclusions, @control)
pub live findings = @overview.row_of(@contrast.treated)
pub live tallies = tally.by_dish(@study, @overview.ledger.kept)

// A brush that's still held was drawn over the notebook as it used to be, so it's dropped.
fn save(revised: Notebook) {
  cancel_brush()
  saving.save(revised)
}

// After another tab has saved, Undo would erase its work.
pub fn catch_up() {
  cancel_brush()
  @history.clear()
  save_reason()
}

// Opening another study is a step too, so that Undo never changes one that's out of sight.
fn change(make_change: fn(edit Notebook)) {
  var revised = Notebook { ..saving.current(), open: @source }
  @history.change(edit revised, make_change)
  save(revised)
}

pub fn undo_change() {
  save_reason()
  var revised = saving.current()
  if @history.undo(edit revised) { save(revised) }
}

pub fn redo_change() {
  save_reason()
  var revised = saving.current()
  if @history.redo(edit revised) { save(revised) }
}

pub fn open(chosen: Source) {
  save_reason()
  change(it => it.open = chosen)
}

pub fn open_table(own: Table, first: Contrast) {
  @range_day = none
  change(it => it.replace_table(own, first))
}

pub fn compare(chosen: Contrast) { change(it => it.change_work(open => open.contrast = chosen)) }

pub fn is_excluded(filter: Filter) -> Bool { @work.has(filter) }

pub fn exclude(filter: Filter) {
  @range_day = none
  change(it => it.change_work(open => open.add(filter)))
}

pub fn put_back(filter: Filter) { change(it => it.change_work(open => open.remove(filter))) }

pub fn reason_for(exclusion: Exclusion) -> Text {
  if @typed_reason is some(typed) and typed.filter == exclusion.filter { return typed.text }
  exclusion.reason
}

pub fn type_reason(filter: Filter, text: Str) {
  @typed_reason = TypedReason { source: @source, filter, text }
}

pub fn save_reason() {
  typed = @typed_reason.take() else return
  change(it => {
    if edit it.work.get(typed.source) is some(own) { own.give_reason(typed.filter, typed.text) }
  })
}

task save_reason_on_leaving {
  loop {
    await Window.wait_for(["pagehide", "visibilitychange"])
    save_reason()
  }
}

pub fn toggle(filter: Filter) {
  if is_excluded(filter) { put_back(filter) } else { exclude(filter) }
}

pub fn choose_range_day(day: Size?) { @range_day = day }

// A day goes by its position, so it can't outlast its study, which Undo or another tab may change.
task forget_range_day {
  restart on @source, saving.table

  @range_day = none
}

pub fn would_remove_any(filter: Filter) -> Bool {
  @overview.ledger.kept.any(cell => filter.catches(cell))
}

// The press will take the focus from a reason's field, and saving it then would drop the brush.
pub fn start_brush(pointer: Int, position: F64) {
  save_reason()
  @brush = Brush(pointer, position)
}

pub fn move_brush(pointer: Int, position: F64, axis: Scale) {
  if @brush?.pointer != pointer { return }
  all = @sizes
  if edit @brush is some(held) { held.move_to(position, axis, all) }
}

// Returns the filter that this pointer has drawn, if any.
pub fn end_brush(pointer: Int) -> Filter? {
  if @brush?.pointer != pointer { return none }
  (try @brush.take()).filter
}

pub fn cancel_brush() { @brush = none }
