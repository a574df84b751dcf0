import icons { Icon }
import ../lab
import ../words/cautions

pub view Warnings() {
  <section id="warnings" aria-label="Warnings" aria-live="polite">
    for i, warning in lab.findings.warnings key i {
      caution = cautions.explain(lab.study, lab.findings, warning)
      <div class="caution">
        <Icon name={icons.triangle_alert}/>
        <p><strong>{caution.title}</strong> <span>{caution.detail}</span></p>
      </div>
    }
    if lab.findings.warnings.is_empty() {
      <div class="calm">
        <Icon name={icons.circle_check}/>
        <p>"No one day carries the result, and no exclusion is lopsided."</p>
      </div>
    }
  </section>
}
