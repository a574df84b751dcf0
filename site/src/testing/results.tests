// Short ways to run the rules on a study. The first treatment is the control, unless one is given.
import ../rules/analysis { Analysis }
import ../rules/comparison { Comparison, Contrast, compare }
import ../rules/exclusion { Exclusion, Filter }
import ../rules/study { Study }
import ../rules/survey { Overview, Survey }

pub const first_two = Contrast { control: 0, treated: 1 }

pub fn under(limit: F64, day: Size? = none) -> Filter { :sizes(:below(limit), day) }

pub fn over(limit: F64, day: Size? = none) -> Filter { :sizes(:above(limit), day) }

pub fn between(low: F64, high: F64, day: Size? = none) -> Filter {
  :sizes(:between(low, high), day)
}

pub fn excluding(filters: [Filter]) -> List<Exclusion> {
  filters.map(filter => Exclusion { filter })
}

pub fn compared(study: Study) -> Comparison { compare(study.cells, study.days.size, first_two) }

pub fn surveyed(study: Study, filters: [Filter] = [], control: Size = 0) -> Survey {
  Survey(study, excluding(filters), control)
}

pub fn analyzed(study: Study, filters: [Filter] = [], treated: Size = 1) -> Analysis {
  surveyed(study, filters).analysis_of(treated)
}

pub fn overview_of(study: Study, filters: [Filter] = [], control: Size = 0) -> Overview {
  found = surveyed(study, filters, control: control)
  found.overview() else panic("two treatments have no overview")
}
