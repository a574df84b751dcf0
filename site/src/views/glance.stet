// On a narrow screen the conclusion is far below the dishes, so this keeps its gist in sight.
import icons { Icon }
import ../lab
import ../rules/comparison { Comparison }
import ../words/cautions
import ../words/numbers { signed }
import ../words/phrases
import ./dated { Dated }

fn difference(found: Comparison) -> Text {
  found.estimate.map(it => signed(it.difference)) else "none"
}

pub view Glance() {
  live found = lab.findings

  <button class="plain glance" on.click={Window.scroll_to("effect")}>
    <span class="gist">
      "{difference(@found.unfiltered)} → "
      <strong>"{difference(@found.filtered)}. {phrases.verdict(@found.filtered.verdict())}"</strong>
      ", n = {@found.filtered.sample_size()}"
    </span>
    if @found.warnings.first() is some(warning) {
      <span class="alarm">
        <Icon name={icons.triangle_alert}/>
        <span>
          <Dated text={cautions.explain(lab.study, @found, warning).title}/>
          if @found.warnings.size > 1 { ", and {@found.warnings.size - 1} more" }
        </span>
      </span>
    }
  </button>
}
