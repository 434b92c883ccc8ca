// How much a chart has room for.
import ./bars { bars_of }
import ./office { Office }

// A quiet office isn't magnified past this, so that short waits look short.
const least_columns = 20
const least_days = 20

// This leaves room above the tallest bar for the mark that says it's still growing.
const headroom = 1.12

pub data Scale { columns: F64, days: F64 }

pub fn scale_for(columns: Int, days: Int) -> Scale {
  Scale { columns: F64(columns), days: F64(max(days, least_days)) * headroom }
}

pub fn scale_to_fit(office: Office) -> Scale {
  tallest = bars_of(office).map(bar => bar.days).max() else 0
  scale_for(max(office.received.size, least_columns), tallest)
}

pub fn Scale.percent_across(self, columns: Int) -> F64 { 100.0 * F64(columns) / @columns }
pub fn Scale.percent_to_middle(self, column: Int) -> F64 { 100.0 * (F64(column) + 0.5) / @columns }
pub fn Scale.percent_up(self, days: Int) -> F64 { 100.0 * F64(days) / @days }

pub fn Scale.covering(self, other: Scale) -> Scale {
  Scale { columns: max(@columns, other.columns), days: max(@days, other.days) }
}

pub fn Scale.toward(self, other: Scale, progress: F64) -> Scale {
  Scale {
    columns: @columns + (other.columns - @columns) * progress,
    days: @days + (other.days - @days) * progress,
  }
}

// The round numbers of days at which to rule the chart.
pub fn Scale.gridlines(self) -> List<Int> {
  top = @days.floor().to_int() else panic("a scale is finite")
  step = [5, 10, 20, 30, 60].first_where(step => top / step <= 5) else 90
  List.filled_by(top / step + 1, index => index * step)
}

expect scale_for(20, 0).gridlines() == [0, 5, 10, 15, 20]
expect scale_for(20, 111).gridlines() == [0, 30, 60, 90, 120]
expect Scale { columns: 40.0, days: 200.0 }.percent_across(10) == 25.0
expect Scale { columns: 40.0, days: 200.0 }.percent_up(10) == 5.0
