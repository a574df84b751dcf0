// The page's state, and every way to change it.
import extra/undo
import ./data/notebook { Notebook, Source, Work, likely_contrast }
import ./data/pasted { Table }
import ./rules/analysis { analyze }
import ./rules/comparison
import ./rules/exclusion { Filter }
import ./rules/study { Study }
import ./rules/tally

var book = Notebook {}
var history = undo.History<Notebook>.new(max_steps: 200)

pub live can_undo = @history.can_undo()
pub live can_redo = @history.can_redo()

pub live source = @book.open
live table = @book.table
pub live has_table = @table is not none
live work = @book.work.get(@source) else Work {}

pub live study = load(@source, @table)
pub live sizes = comparison.sizes(@study.cells)
pub live exclusions = @work.exclusions
pub live contrast = @work.contrast else likely_contrast(@study)
pub live findings = analyze(@study, @exclusions, @contrast)
pub live tallies = tally.by_dish(@study, @findings.ledger.kept)

fn load(from: Source, own: Table?) -> Study {
  match from {
    :sample(sample) => sample.grow()
    :pasted => (own else panic("there's no table")).read() catch _ {
      panic("it has been read before")
    }
  }
}

// Opening another study is a step too, so that Undo never changes one that's out of sight.
fn change(make_change: fn(edit Notebook)) { @history.change(edit @book, make_change) }

pub fn undo_change() { @history.undo(edit @book) }

pub fn redo_change() { @history.redo(edit @book) }

pub fn open(chosen: Source) { change(it => it.open = chosen) }

pub fn open_table(own: Table) { change(it => it.replace_table(own)) }

pub fn is_excluded(filter: Filter) -> Bool { @work.has(filter) }

pub fn exclude(filter: Filter) { change(it => it.change_work(open => open.add(filter))) }

pub fn put_back(filter: Filter) { change(it => it.change_work(open => open.remove(filter))) }

pub fn toggle(filter: Filter) {
  if is_excluded(filter) { put_back(filter) } else { exclude(filter) }
}
