// What a person has done: which study is open, and their work on each.
import json { Json }
import unicode
import ../rules/comparison { Contrast }
import ../rules/exclusion { Exclusion, Filter, is_excluded }
import ../rules/study { Study }
import ./pasted { Table }
import ./samples { Sample }

// `frozen_fallback_contrast` goes by these too, so a new name would need a list of its own.
const control_names = ["control", "ctrl", "vehicle", "dmso", "untreated", "mock", "wt", "wild type"]

pub type Source = sample(Sample) | pasted

pub const first_sample = Sample.dirty_dishes

// A new table's contrast is saved with it. A sample's is none until the person has chosen one, and
// so is that of a table that an earlier version of the page saved.
pub data Work { exclusions: List<Exclusion> = [], contrast: Contrast? = none }

pub data Notebook {
  open: Source = :sample(first_sample),
  table: Table? = none,
  work: Map<Source, Work> = Map(),
}

pub Notebook is Json

// Exclusions name dishes by position, so those of an earlier table would be wrong for this one.
pub fn Notebook.replace_table(edit self, table: Table, contrast: Contrast) {
  claim @table == table and @open == :pasted
  claim @work.get(:pasted) is some(fresh)
    and fresh.exclusions.is_empty()
    and fresh.contrast == contrast
  claim every sample: Sample {
    identical(@work.get(:sample(sample)), (old @work).get(:sample(sample)))
  }

  @table = table
  @work[:pasted] = Work { contrast }
  @open = :pasted
}

pub fn Notebook.change_work(edit self, make_change: fn(edit Work)) {
  make_change(edit @work.get_or_insert(@open, Work {}))
}

// Saved work may have been edited by hand, so this leaves out whatever the study doesn't have.
pub fn Work.fitted_to(self, study: Study) -> Work {
  // That never brings back an excluded cell.
  claim every cell in study.cells {
    is_excluded(cell, result.exclusions) == is_excluded(cell, @exclusions)
  }

  // Exclusions that all fit keep their order and their reasons.
  claim if every it in @exclusions { it.filter.fits(study) } {
    identical(result.exclusions, @exclusions)
  }

  has_both = @contrast is some(it) and max(it.control, it.treated) < study.treatments.size
  Work {
    exclusions: @exclusions.filter(exclusion => exclusion.filter.fits(study)),
    contrast: if has_both { @contrast } else { none },
  }
}

pub fn Work.has(self, filter: Filter) -> Bool { @exclusions.any(it => it.filter == filter) }

pub fn Work.add(edit self, filter: Filter) {
  // Earlier exclusions keep their places, and so the cells that they were charged with.
  claim if any it in old @exclusions { it.filter == filter } {
    identical(@exclusions, old @exclusions)
  } else {
    identical(@exclusions, old @exclusions + [Exclusion { filter }])
  }

  if not @has(filter) { @exclusions.push(Exclusion { filter }) }
}

pub fn Work.remove(edit self, filter: Filter) {
  claim identical(@exclusions, (old @exclusions).filter(it => it.filter != filter))

  @exclusions.retain(it => it.filter != filter)
}

pub fn Work.give_reason(edit self, filter: Filter, reason: Str) {
  // The whole reason goes to that exclusion, and nothing else changes.
  claim @exclusions.size == (old @exclusions).size
  claim every at, before in old @exclusions {
    identical(@exclusions[at].filter, before.filter)
      and (before.filter == filter or @exclusions[at].reason == before.reason)
  }

  claim if old @has(filter) {
    any it in @exclusions { it.filter == filter and it.reason == reason }
  }

  if edit @exclusions.first_where(it => it.filter == filter) is some(found) {
    found.reason = reason
  }
}

pub fn Source.title(self) -> Str {
  match self {
    :sample(sample) => sample.title
    :pasted => "Your data"
  }
}

// A new table's control is the treatment that's named like one, or else the first that has such a
// name as a whole word, or else the first of all. The guess is saved with the table, so a better
// one can't disturb earlier work.
pub fn contrast_for_new_table(study: Study) -> Contrast {
  named = study.treatments.find_where(is_control_name)
  first_against(named else (study.treatments.find_where(has_control_word) else 0))
}

// Work that was saved without a contrast has always opened on this one, so it mustn't change.
pub fn frozen_fallback_contrast(study: Study) -> Contrast {
  first_against(study.treatments.find_where(is_control_name) else 0)
}

fn first_against(control: Size) -> Contrast {
  Contrast { control, treated: if control == 0 { 1 } else { 0 } }
}

fn is_control_name(name: Text) -> Bool { control_names.has(unicode.lower(name)) }

fn has_control_word(name: Text) -> Bool {
  words = unicode.split_where(unicode.lower(name), c => not unicode.is_word_char(c)).join(" ")
  control_names.any(known => " {words} ".contains(" {known} "))
}
