import browser
import icons { Icon }
import ../lab
import ../words/cautions
import ../words/numbers { counted }
import ./dated { Dated }

// Layout is in fractions of a pixel, so a box that's all there may measure a hair under the whole.
const nearly_all = 0.98

pub view Warnings() {
  var is_cut_off = Map<Int, Bool>()
  live count = lab.findings.warnings.size
  live hidden = List.filled_by(@count, i => @is_cut_off.get(i) == true)

  fn watch(element: HTMLElement, position: Int) {
    IntersectionObserver(changes => {
      for change in changes {
        @is_cut_off[position] = change.intersection_ratio < nearly_all
      }
    }, threshold: nearly_all).observe(element)
  }

  // Goes on down the list, and then back to its top.
  fn show_more() {
    next = @hidden.find_last_where(it => not it).map(last_shown => last_shown + 1) else 0
    Window.scroll_into_view("warning-{next % @count}")
  }

  <section id="warnings" aria-label="Warnings" aria-live="polite">
    for i, warning in lab.findings.warnings key i {
      caution = cautions.explain(lab.study, lab.findings, warning)
      <div class="caution" id="warning-{i}" on.mount={watch(element, i)}>
        <Icon name={icons.triangle_alert}/>
        <p>
          <strong><Dated text={caution.title}/></strong> <span><Dated text={caution.detail}/></span>
        </p>
      </div>
    }
    if lab.findings.warnings.is_empty() {
      <div class="calm">
        <Icon name={icons.circle_check}/>
        <p>
          "No one day carries the result, and no exclusion is lopsided."
          if lab.overview.rows.any(row => not row.warnings.is_empty()) {
            " That's for this pair. The overview has warnings for others."
          }
        </p>
      </div>
    }
  </section>
  if @hidden.has(true) {
    <button class="plain more" on.click={show_more()}>
      <Icon name={icons.chevrons_up_down}/>
      "{counted(@count, "warning", "warnings")} in all. Show more"
    </button>
  }
}
