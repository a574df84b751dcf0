// Applies exclusions in order, and accounts for every cell. A cell that several of them catch is
// charged to the first.
import ./exclusion { Exclusion }
import ./study { Cell, Study }

// One exclusion, the cells that it took, and those that were left afterward.
pub data Entry { exclusion: Exclusion, removed: List<Cell>, left: List<Cell> }

pub data Ledger { entries: List<Entry>, kept: List<Cell> }

spec fn is_excluded(cell: Cell, exclusions: [Exclusion]) -> Bool {
  any exclusion in exclusions { exclusion.filter.catches(cell) }
}

spec fn times_listed(cells: [Cell], number: Int) -> Int {
  cells.count(cell => cell.number == number)
}

spec fn times_recorded(entries: [Entry], number: Int) -> Int {
  entries.sum(entry => times_listed(entry.removed, number))
}

pub fn Ledger.new(study: Study, exclusions: [Exclusion]) -> Ledger {
  // An excluded cell is recorded exactly once, and isn't kept. Any other cell is kept, just once.
  claim every cell in study.cells {
    if is_excluded(cell, exclusions) {
      times_recorded(result.entries, cell.number) == 1
        and times_listed(result.kept, cell.number) == 0
    } else {
      times_recorded(result.entries, cell.number) == 0
        and times_listed(result.kept, cell.number) == 1
    }
  }

  // Whatever the filters catch, a reader who adds up the record finds no cell lost or invented.
  claim result.removed_count() + result.kept.size == study.cells.size
  claim result.entries.size == exclusions.size
  claim every step, entry in result.entries { identical(entry.exclusion, exclusions[step]) }

  var entries = List<Entry>(), kept = study.cells
  prove every cell in study.cells { times_listed(study.cells, cell.number) == 1 } by {
    is_listed_once(study, cell.number)
  }

  for done, exclusion in exclusions {
    invariant every cell in kept {
      1 <= cell.number <= study.cells.size and identical(cell, study.cells[cell.number - 1])
    }

    invariant every cell in study.cells {
      times_recorded(entries, cell.number) == Int(is_excluded(cell, exclusions[..done]))
        and times_recorded(entries, cell.number) + times_listed(kept, cell.number) == 1
    }

    invariant entries.sum(entry => entry.removed.size) + kept.size == study.cells.size

    entry = apply(exclusion, kept)
    kept = entry.left
    entries.push(entry)
  }

  Ledger { entries, kept }
}

fn apply(exclusion: Exclusion, cells: [Cell]) -> Entry {
  claim every number: Int {
    times_listed(result.removed, number) + times_listed(result.left, number)
      == times_listed(cells, number)
  }

  Entry {
    exclusion,
    removed: exclusion.filter.caught(cells),
    left: cells.filter(cell => not exclusion.filter.catches(cell)),
  }
}

pub fn Ledger.removed_count(self) -> Int { @entries.sum(entry => entry.removed.size) }

pub fn Ledger.removed(self) -> List<Cell> { @entries.flat_map(entry => entry.removed) }

pub fn Ledger.left_before(self, step: Size, study: Study) -> [Cell] {
  if step == 0 { study.cells } else { @entries[step - 1].left }
}

proof fn is_listed_once(study: Study, number: Int) {
  require 1 <= number <= study.cells.size
  claim times_listed(study.cells, number) == 1

  count_differs_at(study.cells, number - 1, cell => cell.number == number, _ => false)
}
