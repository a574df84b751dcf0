// The open study, all that's worked out from it, and the changes that a person can make to it.
import ./data/notebook { Source, Work, frozen_fallback_contrast }
import ./data/pasted { Table }
import ./rules/comparison { Contrast }
import ./rules/exclusion { Exclusion, Filter }
import ./rules/survey { Survey }
import ./rules/tally
import ./state/brushing
import ./state/changes
import ./state/saving
import ./state/studies

// These count what was done in this tab, even if it was undone, so that a form can start afresh.
pub var tables_pasted = 0
pub var exclusions_made = 0

pub live source = studies.opened.source
pub live study = studies.opened.study
pub live headings = studies.opened.headings
pub live sizes = comparison.sizes(@study.cells)

live work = (saving.work.get(@source) else Work {}).fitted_to(@study)

// What's under the brush counts at once, so that the whole page shows what letting go would do.
pub live exclusions = if brushing.draft is some(filter) {
  @work.exclusions + [Exclusion { filter }]
} else {
  @work.exclusions
}

pub live contrast = @work.contrast else frozen_fallback_contrast(@study)
live control = @contrast.control
pub live survey = Survey(@study, @exclusions, @control)
pub live overview = @survey.overview()
pub live findings = @survey.analysis_of(@contrast.treated)
pub live tallies = tally.by_dish(@study, @survey.ledger.kept)

pub fn is_excluded(filter: Filter) -> Bool { @work.has(filter) }

pub fn would_remove_any(filter: Filter) -> Bool {
  @survey.ledger.kept.any(cell => filter.catches(cell))
}

// Opening another study is a step too, so that Undo never changes one that's out of sight.
pub fn open(chosen: Source) { changes.make(it => it.open = chosen) }

pub fn open_table(own: Table, first: Contrast) {
  @tables_pasted += 1
  changes.make(it => it.replace_table(own, first))
}

pub fn compare(chosen: Contrast) { change_work(it => it.contrast = chosen) }

pub fn exclude(filter: Filter) {
  @exclusions_made += 1
  change_work(it => it.add(filter))
}

pub fn put_back(filter: Filter) { change_work(it => it.remove(filter)) }

pub fn toggle(filter: Filter) {
  if is_excluded(filter) { put_back(filter) } else { exclude(filter) }
}

fn change_work(change: fn(edit Work)) { changes.make(it => it.change_work(change)) }
