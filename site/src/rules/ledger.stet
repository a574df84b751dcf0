// Applies exclusions in order, and accounts for every cell. A cell that several of them catch is
// charged to the first.
import ./exclusion {
  Exclusion, caught_by, charged_to, excluded_by, is_caught, is_excluded, spared_by,
}
import ./study { Cell, Study }

// One exclusion, the cells that it took, and those that were left afterward.
pub data Entry { exclusion: Exclusion, removed: List<Cell>, left: List<Cell> }

pub data Ledger { entries: List<Entry>, kept: List<Cell> }

spec fn times_listed(cells: [Cell], number: Int) -> Int {
  cells.count(cell => cell.number == number)
}

spec fn times_recorded(entries: [Entry], number: Int) -> Int {
  entries.sum(entry => times_listed(entry.removed, number))
}

// An excluded cell is recorded exactly once, and isn't kept. Any other cell is kept, just once.
pub spec fn Ledger.has_each_once(self, cells: [Cell], exclusions: [Exclusion]) -> Bool {
  every cell in cells {
    if is_excluded(cell, exclusions) {
      times_recorded(@entries, cell.number) == 1 and times_listed(@kept, cell.number) == 0
    } else {
      times_recorded(@entries, cell.number) == 0 and times_listed(@kept, cell.number) == 1
    }
  }
}

// Each exclusion has an entry, with just the cells that it was the first to catch, and just those
// that none has caught so far. Every list is in the order of the data.
pub spec fn Ledger.follows(self, cells: [Cell], exclusions: [Exclusion]) -> Bool {
  @entries.size == exclusions.size
    and identical(@kept, spared_by(cells, exclusions))
    and every step, entry in @entries {
      identical(entry.exclusion, exclusions[step])
        and identical(entry.removed, charged_to(cells, exclusions, step))
        and identical(entry.left, spared_by(cells, exclusions[..step + 1]))
    }
}

pub fn Ledger.new(study: Study, exclusions: [Exclusion]) -> Ledger {
  claim result.follows(study.cells, exclusions)
  claim result.has_each_once(study.cells, exclusions)

  // Whatever the filters catch, a reader who adds up the record finds no cell lost or invented.
  claim result.removed_count() + result.kept.size == study.cells.size

  var entries = List<Entry>(), kept = study.cells

  // Counting by number works because no two cells have the same one.
  prove every cell in study.cells { times_listed(study.cells, cell.number) == 1 } by {
    is_listed_once(study, cell.number)
  }

  for done, exclusion in exclusions {
    invariant every cell in kept {
      1 <= cell.number <= study.cells.size and identical(cell, study.cells[cell.number - 1])
    }

    invariant every cell in study.cells {
      times_recorded(entries, cell.number) == Int(is_excluded(cell, exclusions[..done]))
        and times_recorded(entries, cell.number) + times_listed(kept, cell.number) == 1
    }

    invariant entries.sum(entry => entry.removed.size) + kept.size == study.cells.size
    invariant identical(kept, spared_by(study.cells, exclusions[..done]))
    invariant entries.size == done
    invariant every step, entry in entries {
      identical(entry.exclusion, exclusions[step])
        and identical(entry.removed, charged_to(study.cells, exclusions, step))
        and identical(entry.left, spared_by(study.cells, exclusions[..step + 1]))
    }

    proof sparing_goes_in_turn(study.cells, exclusions, done)
    entry = apply(exclusion, kept)
    prove every cell in study.cells {
      times_listed(
        if is_caught(cell, exclusion.filter) { entry.left } else { entry.removed },
        cell.number,
      ) == 0
    }

    kept = entry.left
    entries.push(entry)
  }

  Ledger { entries, kept }
}

fn apply(exclusion: Exclusion, cells: [Cell]) -> Entry {
  claim every number: Int {
    times_listed(result.removed, number) + times_listed(result.left, number)
      == times_listed(cells, number)
  }

  Entry {
    exclusion,
    removed: exclusion.filter.caught(cells),
    left: cells.filter(cell => not exclusion.filter.catches(cell)),
  }
}

pub fn Ledger.removed_count(self) -> Int { @entries.sum(entry => entry.removed.size) }

pub fn Ledger.removed(self) -> List<Cell> { @entries.flat_map(entry => entry.removed) }

pub fn Ledger.left_before(self, step: Size, study: Study) -> [Cell] {
  if step == 0 { study.cells } else { @entries[step - 1].left }
}

// Between them, the first `done` entries have just the cells that their exclusions catch.
pub proof fn entries_have_the_excluded(
  ledger: Ledger,
  cells: [Cell],
  exclusions: [Exclusion],
  done: Int,
) {
  require ledger.follows(cells, exclusions) and 0 <= done <= exclusions.size
  claim is_permutation(
    ledger.entries[..done].flat_map(entry => entry.removed),
    excluded_by(cells, exclusions[..done]),
  )

  if done > 0 {
    entries_have_the_excluded(ledger, cells, exclusions, done - 1)
  }
}

proof fn is_listed_once(study: Study, number: Int) {
  require 1 <= number <= study.cells.size
  claim times_listed(study.cells, number) == 1

  count_differs_at(study.cells, number - 1, cell => cell.number == number, _ => false)
}

proof fn sparing_goes_in_turn(cells: [Cell], exclusions: [Exclusion], step: Int) {
  require 0 <= step < exclusions.size
  claim every cell in cells {
    is_excluded(cell, exclusions[..step + 1])
      == (is_excluded(cell, exclusions[..step]) or is_caught(cell, exclusions[step].filter))
  }

  claim identical(
    spared_by(cells, exclusions[..step])
      .filter(cell => not is_caught(cell, exclusions[step].filter)),
    spared_by(cells, exclusions[..step + 1]),
  )
}
