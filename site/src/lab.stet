// The page's state, and every way to change it.
import extra/undo
import ./data/notebook { Notebook, Source, Work, likely_contrast }
import ./data/pasted { Table }
import ./drawing/brush { Brush }
import ./drawing/scale { Scale }
import ./rules/analysis { analyze }
import ./rules/comparison { Contrast }
import ./rules/exclusion { Exclusion, Filter }
import ./rules/study { Study }
import ./rules/tally

var book = Notebook {}
var history = undo.History<Notebook>.new(max_steps: 200)
var brush: Brush? = none

pub live can_undo = @history.can_undo()
pub live can_redo = @history.can_redo()

pub live source = @book.open
live table = @book.table
pub live has_table = @table is not none
live work = @book.work.get(@source) else Work {}

pub live study = load(@source, @table)
pub live sizes = comparison.sizes(@study.cells)

// What's under the brush counts at once, so that the whole page shows what letting go would do.
pub live draft = if @brush is some(held) { held.filter } else { none }

pub live exclusions = if @draft is some(filter) {
  @work.exclusions + [Exclusion { filter }]
} else {
  @work.exclusions
}

pub live contrast = @work.contrast else likely_contrast(@study)
pub live findings = analyze(@study, @exclusions, @contrast)
pub live tallies = tally.by_dish(@study, @findings.ledger.kept)

fn load(from: Source, own: Table?) -> Study {
  match from {
    :sample(sample) => sample.grow()
    :pasted => (own else panic("there's no table")).read() catch _ {
      panic("it has been read before")
    }
  }
}

// Opening another study is a step too, so that Undo never changes one that's out of sight.
fn change(make_change: fn(edit Notebook)) {
  cancel_brush()
  @history.change(edit @book, make_change)
}

pub fn undo_change() {
  cancel_brush()
  @history.undo(edit @book)
}

pub fn redo_change() {
  cancel_brush()
  @history.redo(edit @book)
}

pub fn open(chosen: Source) { change(it => it.open = chosen) }

pub fn open_table(own: Table) { change(it => it.replace_table(own)) }

pub fn compare(chosen: Contrast) { change(it => it.change_work(open => open.contrast = chosen)) }

pub fn is_excluded(filter: Filter) -> Bool { @work.has(filter) }

pub fn exclude(filter: Filter) { change(it => it.change_work(open => open.add(filter))) }

pub fn put_back(filter: Filter) { change(it => it.change_work(open => open.remove(filter))) }

pub fn give_reason(filter: Filter, reason: Str) {
  change(it => it.change_work(open => open.give_reason(filter, reason)))
}

pub fn toggle(filter: Filter) {
  if is_excluded(filter) { put_back(filter) } else { exclude(filter) }
}

pub fn would_remove_any(filter: Filter) -> Bool {
  @findings.ledger.kept.any(cell => filter.catches(cell))
}

pub fn start_brush(pointer: Int, position: F64) { @brush = Brush(pointer, position) }

pub fn move_brush(pointer: Int, position: F64, axis: Scale) {
  if @brush?.pointer != pointer { return }
  all = @sizes
  if edit @brush is some(held) { held.move_to(position, axis, all) }
}

// Returns the filter that this pointer has drawn, if any.
pub fn end_brush(pointer: Int) -> Filter? {
  if @brush?.pointer != pointer { return none }
  (try @brush.take()).filter
}

pub fn cancel_brush() { @brush = none }
