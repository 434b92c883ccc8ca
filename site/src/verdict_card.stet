import ./commentary { commentary }
import ./report { Report }

pub view VerdictCard(report: Report) {
  <div class="verdict">
    <p class="kicker">"{report.month.label}’s report"</p>
    <Stamp report={report}/>
    <p class="commentary">{commentary(report.before, report.after)}</p>
  </div>
}

// This takes a whole report, so that the page can't stamp a month with a verdict it didn't earn.
pub view Stamp(report: Report) {
  <strong class="stamp stamp-{report.verdict.name}">{report.verdict.label}</strong>
}
