// Puts each warning into words.
import ../rules/analysis { Analysis, Shift, Warning }
import ../rules/balance { Imbalance }
import ../rules/comparison { Comparison }
import ../rules/holm { Adjusted }
import ../rules/study { Study }
import ../rules/tilt { Tilt }
import ./numbers { in_words, p_value, signed, with_unit }
import ./phrases { day_list }

pub data Caution { title: Text, detail: Text }

pub fn explain_all(study: Study, found: Analysis) -> List<Caution> {
  found.warnings.map(warning => explain(study, found, warning))
}

// The titles that every row has. A flag shows no details, so those may differ.
pub fn shared_titles(rows: [List<Caution>]) -> List<Text> {
  first = rows.first() else return []
  first.map(it => it.title).filter(title => rows.all(row => row.any(it => it.title == title)))
}

// A phone has room for just the start of a flag, which should tell its row from the others.
pub fn own_titles_first(said: [Caution], shared: [Text]) -> List<Text> {
  titles = said.map(it => it.title)
  titles.filter(title => not shared.has(title)) + titles.filter(title => shared.has(title))
}

pub fn explain(study: Study, found: Analysis, warning: Warning) -> Caution {
  match warning {
    :lopsided(step, tilts) => lopsided(study, step, tilts)
    :lopsided_together(imbalance) => Caution {
      title: "Together, the exclusions fall harder on {heavier(study, imbalance)}",
      detail: "They remove {both_losses(study, imbalance)}.",
    }
    :lopsided_ranges(imbalance, count) => lopsided_ranges(study, imbalance, count)
    :carried_by(days) => carried(study, found.filtered, days)
    :decided_by(days) => Caution {
      title: if days is [day] {
        "{study.days[day]} carries the verdict"
      } else {
        "The verdict is one day from being lost"
      },
      detail: "Without {day_list(study, days, "or")}, the difference is no longer clear.",
    }
    :unpaired(days) => Caution {
      title: "{day_list(study, days, "and")} can't count toward n",
      detail: "A day counts only if it has both {study.treatments[found.contrast.control]} and "
        + "{study.treatments[found.contrast.treated]} cells.",
    }
    :verdict_changed => Caution {
      title: "The exclusions change the conclusion",
      detail: "“{phrases.verdict(found.unfiltered.verdict())}” has become "
        + "“{phrases.verdict(found.filtered.verdict())}”, so report both.",
    }
    :adjusted_verdicts_changed(shifts) => shifted(study, shifts)
    :clear_until_adjusted(adjusted) => clear_until_adjusted(study, found, adjusted)
  }
}

fn shifted(study: Study, shifts: [Shift]) -> Caution {
  changes = shifts.map(shift => {
    "{study.treatments[shift.treatment]} goes from “{phrases.verdict(shift.before)}” to "
      + "“{phrases.verdict(shift.after)}”."
  })

  // A phone's summary shows only the title, and a list of names could fill its screen.
  changed = if shifts is [shift] {
    "{study.treatments[shift.treatment]}'s adjusted verdict"
  } else {
    "{in_words(shifts.size)} adjusted verdicts"
  }

  Caution { title: "The exclusions change {changed}", detail: changes.join(" ") }
}

fn clear_until_adjusted(study: Study, found: Analysis, adjusted: Adjusted) -> Caution {
  (some(own), some(raised)) =
    (found.filtered.p_value(), adjusted.p) else panic("a clear difference has a p")

  Caution {
    title: "{study.treatments[found.contrast.treated]} is clear by itself, but not once adjusted",
    detail: "Allowing for the other treatments that were tried, {p_value(own)} becomes {p_value(raised)}.",
  }
}

fn lopsided(study: Study, step: Size, tilts: [Tilt]) -> Caution {
  findings = tilts.map(tilt => "{opening(study, tilt)} {both_losses(study, tilt.imbalance)}.")
  Caution {
    title: "Exclusion {step + 1} falls harder on {heavier(study, tilts[0].imbalance)}",
    detail: findings.join(" "),
  }
}

fn opening(study: Study, tilt: Tilt) -> Text {
  match (tilt.day, tilt.basis) {
    (none, :in_turn) => "It removes"
    (none, :alone) => "By itself it would remove"
    (none, :compared) => "On the days compared, it removes"
    (some(day), :in_turn | :compared) => "On {study.days[day]}, it removes"
    (some(day), :alone) => "On {study.days[day]}, by itself it would remove"
  }
}

fn lopsided_ranges(study: Study, imbalance: Imbalance, count: Int) -> Caution {
  (subject, verb) = if count == 1 {
    ("The size range falls", "it removes")
  } else {
    ("Together, the size ranges fall", "they remove")
  }

  Caution {
    title: "{subject} harder on {heavier(study, imbalance)}",
    detail: "In the dishes left on the days compared, {verb} {both_losses(study, imbalance)}.",
  }
}

fn heavier(study: Study, imbalance: Imbalance) -> Text {
  study.treatments[imbalance.heavier.treatment]
}

fn both_losses(study: Study, imbalance: Imbalance) -> Text {
  "{phrases.loss(study, imbalance.heavier)}, but {phrases.loss(study, imbalance.lighter)}"
}

fn carried(study: Study, whole: Comparison, days: [Size]) -> Caution {
  [day] = days else return Caution {
    title: "The days disagree",
    detail: "Leave out {day_list(study, days, "or")}, and at least half of the difference goes.",
  }

  title = "{study.days[day]} carries the result"
  (some(full), some(rest)) = (whole.estimate, whole.without(day).estimate)
    else return Caution { title, detail: "No other day has both treatments." }

  change = with_unit("{signed(full.difference)} to {signed(rest.difference)}", study.unit)
  Caution { title, detail: "Without it, the difference goes from {change}." }
}
