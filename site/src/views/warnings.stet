import browser
import icons { Icon }
import ../lab
import ../words/cautions
import ../words/numbers { counted }
import ./dated { Dated }

// Layout is in fractions of a pixel, so a box that's all there may measure a hair under the whole.
const nearly_all = 0.98

pub view Warnings() {
  var is_cut_off = Map<Text, Bool>()
  live count = lab.findings.warnings.size

  fn cut_off(part: Str) -> List<Bool> {
    List.filled_by(@count, i => @is_cut_off.get("{part}-{i}") == true)
  }

  fn watch(element: HTMLElement, id: Text) {
    IntersectionObserver(changes => {
      for change in changes { @is_cut_off[id] = change.intersection_ratio < nearly_all }
    }, threshold: nearly_all).observe(element)
  }

  // Goes on down the list, and then back to its top. A tall warning is never all in sight, so this
  // goes by each one's start, which is as much of it as the panel can show.
  fn show_more() {
    next = cut_off("start").find_last_where(it => not it).map(last_shown => last_shown + 1) else 0
    Window.scroll_into_view("start-{next % @count}")
  }

  <section id="warnings" aria-label="Warnings" aria-live="polite">
    for i, warning in lab.findings.warnings key i {
      caution = cautions.explain(lab.study, lab.findings, warning)
      <div class="caution" id="warning-{i}" on.mount={watch(element, "warning-{i}")}>
        <div class="start" id="start-{i}" on.mount={watch(element, "start-{i}")}></div>
        <Icon name={icons.triangle_alert}/>
        <p>
          <strong><Dated text={caution.title}/></strong> <span><Dated text={caution.detail}/></span>
        </p>
      </div>
    }
    if lab.findings.warnings.is_empty() {
      <div class="calm">
        <Icon name={icons.circle_check}/>
        <p>
          "No one day carries the result, and no exclusion is lopsided."
          if lab.overview is some(all)
              and all.rows.any(row => not row.analysis.warnings.is_empty()) {
            " That's for this pair. The overview has warnings for others."
          }
        </p>
      </div>
    }
  </section>
  if cut_off("warning").has(true) {
    <button class="plain more" on.click={show_more()}>
      <Icon name={icons.chevrons_up_down}/>
      "{counted(@count, "warning", "warnings")} in all. Show more"
    </button>
  }
}
