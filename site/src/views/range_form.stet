// The brush's twin, for the keyboard and for a limit that a protocol has already set.
import ../lab
import ../rules/exclusion { Filter, SizeRange }
import ../rules/study { CellSize }
import ../state/saving
import ./lane

type Reach = under | over | between

fn range_of(reach: Reach, limit: CellSize?, other_limit: CellSize?) -> SizeRange? {
  first: F64 = try limit
  match reach {
    :under => :below(first)
    :over => :above(first)
    :between => {
      second: F64 = try other_limit
      :between(min(first, second), max(first, second))
    }
  }
}

pub view RangeForm() {
  var reach = Reach.under
  var limit: CellSize? = none
  var other_limit: CellSize? = none
  var day: Size? = none
  live filter = range_of(@reach, @limit, @other_limit).map(range => Filter.sizes(range, @day))

  // A day is chosen for one exclusion. It also goes by its position, so it can't outlast its study,
  // which Undo or another tab may change.
  task go_back_to_all_days {
    restart on lab.exclusions_made, lab.tables_pasted, lab.source, saving.table

    @day = none
  }

  fn submit() {
    if lane.exclude_sizes(@filter else return) { (@limit, @other_limit) = (none, none) }
  }

  <form class="row" on.submit={submit()}>
    <span>"Exclude sizes"</span>
    <select aria-label="Kind of range" value={edit @reach}>
      for choice in Reach.all { <option value={choice.name}>{choice.name}</option> }
    </select>
    <input aria-label="Limit" inputmode="decimal" value={edit @limit}/>
    if @reach == :between {
      <span>"and"</span>
      <input aria-label="Other limit" inputmode="decimal" value={edit @other_limit}/>
    }
    <span>{lab.study.unit}</span>
    <div class="when">
      <span>"on"</span>
      <select aria-label="Day of the range" value={edit @day}>
        <option value="">"All days"</option>
        for i, name in lab.study.days key i { <option value="{i}">{name}</option> }
      </select>
    </div>
    <button disabled={@filter is none}>"Exclude"</button>
  </form>
}
