import browser
import icons { Icon }
import ../lab
import ../words/cautions
import ../words/numbers { counted }
import ./dated { Dated }

// Layout is in fractions of a pixel, so a box that's all there may measure a hair under the whole.
const nearly_all = 0.98

pub view Warnings() {
  live count = lab.findings.warnings.size

  // Both go by a warning's position. A tall warning is never all in sight, but its start can be,
  // since that's only as much of it as the panel can show.
  var is_cut_off = Map<Int, Bool>()
  var is_start_cut_off = Map<Int, Bool>()
  live positions = List.filled_by(@count, i => i)

  // Goes on down the list, and then back to its top.
  fn show_more() {
    last_shown = @positions.last_where(i => @is_start_cut_off.get(i) != true)
    next = last_shown.map(i => (i + 1) % @count) else 0
    Window.scroll_into_view("start-{next}")
  }

  <section id="warnings" aria-label="Warnings" aria-live="polite">
    for i, warning in lab.findings.warnings key i {
      caution = cautions.explain(lab.study, lab.findings, warning)
      <Watched class="caution" id="warning-{i}" on.cut_off={@is_cut_off[i] = value}>
        <Watched class="start" id="start-{i}" on.cut_off={@is_start_cut_off[i] = value}></Watched>
        <Icon name={icons.triangle_alert}/>
        <p>
          <strong><Dated text={caution.title}/></strong> <span><Dated text={caution.detail}/></span>
        </p>
      </Watched>
    }
    if lab.findings.warnings.is_empty() {
      <div class="calm">
        <Icon name={icons.circle_check}/>
        <p>
          "No one day carries the result, and no exclusion is lopsided."
          if lab.overview is some(all)
              and all.rows.any(row => not row.analysis.warnings.is_empty()) {
            " That's for this pair. The overview has warnings for others."
          }
        </p>
      </div>
    }
  </section>
  if @positions.any(i => @is_cut_off.get(i) == true) {
    <button class="plain more" on.click={show_more()}>
      <Icon name={icons.chevrons_up_down}/>
      "{counted(@count, "warning", "warnings")} in all. Show more"
    </button>
  }
}

// A box that tells whether any of it is out of sight, at first and whenever that changes.
view Watched(children: view(), on.cut_off: Bool, ...div) {
  fn watch(element: HTMLElement) {
    IntersectionObserver(changes => {
      for change in changes { on.cut_off(change.intersection_ratio < nearly_all) }
    }, threshold: nearly_all).observe(element)
  }

  <div on.mount={watch(element)} ...>children()</div>
}
