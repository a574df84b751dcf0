// The page's state, and every way to change it.
import ./data/notebook { Notebook, Source, Work, likely_contrast }
import ./data/pasted { Table }
import ./rules/analysis { analyze }
import ./rules/study { Study }

var book = Notebook {}

pub live source = @book.open
live table = @book.table
pub live has_table = @table is not none
live work = @book.work.get(@source) else Work {}

pub live study = load(@source, @table)
pub live exclusions = @work.exclusions
pub live contrast = @work.contrast else likely_contrast(@study)
pub live findings = analyze(@study, @exclusions, @contrast)

fn load(from: Source, own: Table?) -> Study {
  match from {
    :sample(sample) => sample.grow()
    :pasted => (own else panic("there's no table")).read() catch _ {
      panic("it has been read before")
    }
  }
}

pub fn open(chosen: Source) { @book.open = chosen }

pub fn open_table(own: Table) { @book.replace_table(own) }
