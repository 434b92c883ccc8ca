// A month's applicants against the promise, by the kind of their case.
import fields
import extra/data_table
import ./calendar { Month }
import ./measures { Cohort, Measure }
import ./office { Difficulty, Office }
import ./promise { Promise, Standing }
import ./reading { eventual_reading }
import ./share { cohort_share }
import ./table_columns { Heading, named_column }
import ./typical { typical_wait }

data Row {
  kind: Text,
  applied: Int,
  in_time: Int,
  late: Int,
  undecided: Int,
  share: Text,
  eventual: Text,
  typical: Text,
}

Row is fields.Fields

fn row_for(cohort: Cohort, office: Office, promise: Promise) -> Row {
  tally = promise.tally(office, cohort)
  Row {
    kind: cohort.kind?.label else "All",
    applied: tally.applied,
    in_time: tally.in_time,
    late: tally.late,
    undecided: tally.undecided,
    share: cohort_share(office, cohort, promise).in_words(),
    eventual: eventual_reading(office, cohort).in_words(),
    typical: typical_wait(office, cohort).in_words(),
  }
}

// The rows can't be sorted, since the last is the sum of the others.
const columns: List<data_table.Column> = [
  named_column("kind", "Kind"),
  named_column("applied", "Applied"),
  named_column("in_time", Standing.in_time.label),
  named_column("late", Standing.late.label),
  named_column("undecided", Standing.undecided.label),
  named_column("share", "Share", numeric: true),
  named_column("eventual", Measure.eventual.label, numeric: true),
  named_column("typical", "Typical wait", numeric: true),
]

pub view Breakdown(office: Office, month: Month, promise: Promise) {
  live cohorts = Difficulty.all.map(kind => Cohort { month, kind }) + [Cohort { month }]
  live rows = @cohorts.map(cohort => row_for(cohort, office, promise))
  live table = data_table.table(@rows, row => row.kind, columns)
  live title = "{month.label}’s applicants, by kind of case"

  <div class="breakdown">
    <p class="kicker">{@title}</p>
    <data_table.Table table={@table} label={@title} cards={false}>
      view header(_, column) {
        <Heading column={column}/>
      }
    </data_table.Table>
  </div>
}
