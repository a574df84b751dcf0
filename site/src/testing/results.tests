// Short ways to run the rules on a study. The first treatment is the control, unless one is given.
import ../rules/analysis { Analysis }
import ../rules/comparison { Comparison, Contrast, compare }
import ../rules/exclusion { Exclusion, Filter }
import ../rules/overview { Overview, survey }
import ../rules/study { Study }

pub const first_two = Contrast { control: 0, treated: 1 }

pub fn excluding(filters: [Filter]) -> List<Exclusion> {
  filters.map(filter => Exclusion { filter })
}

pub fn compared(study: Study) -> Comparison { compare(study.cells, study.days.size, first_two) }

pub fn surveyed(study: Study, filters: [Filter] = [], control: Size = 0) -> Overview {
  survey(study, excluding(filters), control)
}

pub fn analyzed(study: Study, filters: [Filter] = [], treated: Size = 1) -> Analysis {
  surveyed(study, filters).row_of(treated)
}
