// The reader's year so far, as a chart and as a table.
import fields
import extra/data_table
import ./copy_link { CopyLinkButton }
import ./game
import ./measures { Cohort, Measure }
import ./office { Office }
import ./promise { Promise }
import ./report { Report }
import ./series { reading_in }
import ./share { cohort_share, reported_share }
import ./table_columns { Heading, named_column }
import ./trend_chart { TrendChart }
import ./verdict_card { Stamp }
import ./year { Plan, office_on }

pub view History() {
  <section class="history sheet stack">
    <header><h3>"Your year, month by month"</h3><CopyLinkButton/></header>
    <TrendChart reports={game.reports} office={game.reported_office}/>
    <details>
      <summary>"Open the office’s books"</summary>
      <Books/>
    </details>
  </section>
}

data Entry {
  // The verdict is stamped from this. No column shows it, so the table needs it to be optional.
  report: Report?,
  month: Text,
  order: Text,
  received: Int,
  closed: Int,
  open: Int,
  headline: Text,
  open_age: Text,
  eventual: Text,
  verdict: Text,
  reported_share: Text,
  own_share: Text,
}

Entry is fields.Fields { skip report }

fn entry_for(report: Report, office: Office, plan: Plan, promise: Promise) -> Entry {
  Entry {
    report,
    month: report.month.label,
    order: report.order.label,
    received: report.received,
    closed: report.closed,
    open: report.open,
    headline: reading_in(report, :headline, office).in_words(),
    open_age: reading_in(report, :open_age, office).in_words(),
    eventual: reading_in(report, :eventual, office).in_words(),
    verdict: report.verdict.label,
    reported_share: reported_share(office_on(report.month.end(), plan), promise).in_words(),
    own_share: cohort_share(office, Cohort { month: report.month }, promise).in_words(),
  }
}

// The rows can't be sorted, since each verdict compares its row with the one above.
const columns: List<data_table.Column> = [
  named_column("month", "End of"),
  named_column("order", "Order"),
  named_column("received", "Received", numeric: true),
  named_column("closed", "Closed", numeric: true),
  named_column("open", "Open", numeric: true),
  named_column("headline", Measure.headline.label, numeric: true),
  named_column("open_age", Measure.open_age.label, numeric: true),
  named_column("eventual", Measure.eventual.label, numeric: true),
  named_column("verdict", "Verdict"),
  named_column("reported_share", "Reported share", numeric: true),
  named_column("own_share", "Month’s share", numeric: true),
]

view Books() {
  live entries = game.reports.map(
    report => entry_for(report, game.reported_office, game.reported_plan, game.promise)
  )
  live table = data_table.table(@entries, entry => entry.month, columns)

  <data_table.Table table={@table} label="Monthly reports">
    view header(_, column) {
      <Heading column={column}/>
    }
    view cell(entry, field) {
      if field == "verdict" and entry.report is some(report) {
        <Stamp report={report}/>
      } else {
        {@table.cell_text(entry, field)}
      }
    }
  </data_table.Table>
  <p class="aside">
    "Received and closed count from the start of the year. The eventual wait is for those who "
    "applied in that month, as far as it’s known today, and so is the month’s share. The reported "
    "share is as it stood at that month’s end. Both shares are for a promise of "
    "{game.promise.days} days, and neither changes a verdict."
  </p>
}
