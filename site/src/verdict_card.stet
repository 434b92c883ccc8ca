import ./commentary { commentary, pile_sentence }
import ./report { Report }

pub view VerdictCard(report: Report) {
  <div class="verdict">
    <p class="kicker">"{report.month.label}’s report"</p>
    <Stamp report={report}/>
    <p class="commentary">
      {commentary(report.before, report.after)}
      if pile_sentence(report.open_before, report.open) is some(sentence) { " {sentence}" }
    </p>
  </div>
}

// This takes a whole report, so that the page can't stamp a month with a verdict it didn't earn.
pub view Stamp(report: Report) {
  <strong class="stamp stamp-{report.verdict.name}">{report.verdict.label}</strong>
}
