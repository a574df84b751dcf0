// The studies that can be opened, and the one that is.
import ../data/notebook { Source, first_sample }
import ../data/pasted { Headings, Problem, Table }
import ../data/samples { Sample }
import ../rules/study { Study }
import ./saving

// A made-up study has no headings.
pub data Opened { source: Source, study: Study, headings: Headings? = none }

// A table that an earlier version of the page accepted may be refused by this one.
pub type SavedTable = missing | readable(Opened) | refused(text: Text, problem: Problem)

pub live saved_table = reread(saving.table)

live own: Opened? = if @saved_table is :readable(found) { found } else { none }

pub live sources = Sample.all.map(sample => Source.sample(sample))
  + (if @own is none { List<Source>() } else { [Source.pasted] })

pub live opened = match saving.open {
  :sample(sample) => made_up(sample)
  :pasted => @own else made_up(first_sample)
}

fn made_up(sample: Sample) -> Opened { Opened { source: :sample(sample), study: sample.grow() } }

fn reread(saved: Table?) -> SavedTable {
  table = saved else return :missing
  (study, headings) = table.read() catch problem { return :refused(table.text, problem) }
  :readable(Opened { source: :pasted, study, headings })
}
