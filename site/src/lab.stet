// The page's state, and every way to change it.
import storage
import extra/undo
import ./data/notebook { Notebook, Source, Work, default_contrast, first_source }
import ./data/pasted { Headings, Problem, Table }
import ./drawing/brush { Brush }
import ./drawing/scale { Scale }
import ./rules/comparison { Contrast }
import ./rules/exclusion { Exclusion, Filter }
import ./rules/overview { survey }
import ./rules/study { Study }
import ./rules/tally

const storage_key = "notebook"

// A table that an earlier version of the page accepted may be refused by this one.
pub type SavedTable = missing | readable(Study, Headings) | refused(text: Text, problem: Problem)

// Saving at each key would redo the whole analysis, and leave a step to undo for each letter.
data TypedReason { source: Source, filter: Filter, text: Text }

live book =
  storage.slot(storage_key, Notebook {}, shows_notice: false, on.outside_change: catch_up())

var history = undo.History<Notebook>.new(max_steps: 200)
var brush: Brush? = none
var typed_reason: TypedReason? = none

// The day that the next typed range is for, or none for all days.
pub var range_day: Size? = none

pub live can_undo = @history.can_undo()
pub live can_redo = @history.can_redo()

pub live is_damaged = @book.is_unreadable
pub live is_unsaved = @book.has_failed

live table = @book.value.table
pub live saved_table = reread(@table)
pub live has_table = @saved_table is :readable(_, _)

pub live source = if @book.value.open == :pasted and not @has_table {
  first_source
} else {
  @book.value.open
}

pub live study = match (@source, @saved_table) {
  (:sample(sample), _) => sample.grow()
  (:pasted, :readable(own, _)) => own
  (:pasted, _) => panic("only a readable table is opened")
}

// A made-up study has no headings.
pub live headings: Headings? = if (@source, @saved_table) is (:pasted, :readable(_, own)) {
  own
} else {
  none
}

live work = (@book.value.work.get(@source) else Work {}).fitted_to(@study)
pub live sizes = comparison.sizes(@study.cells)

// What's under the brush counts at once, so that the whole page shows what letting go would do.
pub live draft = if @brush is some(held) { held.filter } else { none }

pub live exclusions = if @draft is some(filter) {
  @work.exclusions + [Exclusion { filter }]
} else {
  @work.exclusions
}

pub live contrast = @work.contrast else default_contrast(@study)
live control = @contrast.control
pub live overview = survey(@study, @exclusions, @control)
pub live findings = @overview.row_of(@contrast.treated)
pub live tallies = tally.by_dish(@study, @overview.ledger.kept)

fn reread(saved: Table?) -> SavedTable {
  own = saved else return :missing
  (found, named) = own.read() catch problem { return :refused(own.text, problem) }
  :readable(found, named)
}

pub fn saved_text() -> Text { Storage.get(:local, storage_key) else "" }

// A brush that's still held was drawn over the notebook as it used to be, so it's dropped.
fn save(revised: Notebook) {
  cancel_brush()
  @book.set(revised)
}

// After another tab has saved, Undo would erase its work.
fn catch_up() {
  cancel_brush()
  @history.clear()
  save_reason()
}

// A tab that's frozen, or in the back/forward cache, doesn't hear another's saves.
task read_again_on_waking {
  loop {
    await Window.wait_for(["pageshow", "visibilitychange"])
    @book.read_again()
  }
}

// Opening another study is a step too, so that Undo never changes one that's out of sight.
fn change(make_change: fn(edit Notebook)) {
  var revised = Notebook { ..@book.value, open: @source }
  @history.change(edit revised, make_change)
  save(revised)
}

pub fn undo_change() {
  save_reason()
  var revised = copy @book.value
  if @history.undo(edit revised) { save(revised) }
}

pub fn redo_change() {
  save_reason()
  var revised = copy @book.value
  if @history.redo(edit revised) { save(revised) }
}

pub fn open(chosen: Source) {
  save_reason()
  change(it => it.open = chosen)
}

pub fn open_table(own: Table, first: Contrast) {
  @range_day = none
  change(it => it.replace_table(own, first))
}

pub fn compare(chosen: Contrast) { change(it => it.change_work(open => open.contrast = chosen)) }

pub fn is_excluded(filter: Filter) -> Bool { @work.has(filter) }

pub fn exclude(filter: Filter) {
  @range_day = none
  change(it => it.change_work(open => open.add(filter)))
}

pub fn put_back(filter: Filter) { change(it => it.change_work(open => open.remove(filter))) }

pub fn reason_for(exclusion: Exclusion) -> Text {
  if @typed_reason is some(typed) and typed.filter == exclusion.filter { return typed.text }
  exclusion.reason
}

pub fn type_reason(filter: Filter, text: Str) {
  @typed_reason = TypedReason { source: @source, filter, text }
}

pub fn save_reason() {
  typed = @typed_reason.take() else return
  change(it => {
    if edit it.work.get(typed.source) is some(own) { own.give_reason(typed.filter, typed.text) }
  })
}

task save_reason_on_leaving {
  loop {
    await Window.wait_for(["pagehide", "visibilitychange"])
    save_reason()
  }
}

pub fn toggle(filter: Filter) {
  if is_excluded(filter) { put_back(filter) } else { exclude(filter) }
}

pub fn choose_range_day(day: Size?) { @range_day = day }

// A day goes by its position, so it can't outlast its study, which Undo or another tab may change.
task forget_range_day {
  restart on @source, @table

  @range_day = none
}

pub fn would_remove_any(filter: Filter) -> Bool {
  @overview.ledger.kept.any(cell => filter.catches(cell))
}

// The press will take the focus from a reason's field, and saving it then would drop the brush.
pub fn start_brush(pointer: Int, position: F64) {
  save_reason()
  @brush = Brush(pointer, position)
}

pub fn move_brush(pointer: Int, position: F64, axis: Scale) {
  if @brush?.pointer != pointer { return }
  all = @sizes
  if edit @brush is some(held) { held.move_to(position, axis, all) }
}

// Returns the filter that this pointer has drawn, if any.
pub fn end_brush(pointer: Int) -> Filter? {
  if @brush?.pointer != pointer { return none }
  (try @brush.take()).filter
}

pub fn cancel_brush() { @brush = none }
