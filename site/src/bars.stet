// The picture of an office: a bar for each application, as tall as its wait.
import ./calendar { Month }
import ./office { Application, Office }

// For an open application, `days` is only how long it has waited so far.
pub data Bar { application: Application, days: Int, is_open: Bool }

// Returns the bars in the order that their applications came in.
pub fn bars_of(office: Office) -> List<Bar> {
  claim result.size == office.received.size
  claim result.count(bar => bar.is_open) == office.open.size

  // Each application has just one bar, at its own place. The chart draws a bar at its number, and
  // the pointer finds it by its place.
  claim result.map(bar => bar.application) == office.received
  claim every place in 0..result.size { result[place].application.number == place }

  // The open bars are those of the people still waiting, and each is as tall as their wait so far.
  claim every bar in result { bar.is_open == office.open.has(bar.application) }
  claim every bar in result {
    if bar.is_open { bar.days == office.today - bar.application.arrived }
  }

  // A bar is drawn as finished only if its case has closed, and then at its true height.
  claim every bar in result {
    bar.is_open or any case in office.closed {
      case.application == bar.application and bar.days == case.closed - case.application.arrived
    }
  }

  closed = office.closed.map(case => Bar {
    application: case.application,
    days: case.wait(),
    is_open: false,
  })

  open = office.open.map(application => Bar {
    application,
    days: office.age(application),
    is_open: true,
  })

  // Before they're sorted, the bars follow the office's two lists.
  spec unsorted = closed + open
  prove unsorted.map(bar => bar.application)
    == office.closed.map(case => case.application) + office.open

  bars = (closed + open).sorted_by(bar => bar.application.number)

  // These are the applications that were received, and there's only one way to put them in order.
  spec owners = bars.map(bar => bar.application)
  proof permutation_map(bars, unsorted, bar => bar.application)
  proof permutation_sorted(owners, office.received, (a, b) => a.number < b.number)
  bars
}

// The run of bars that belongs to a month's applicants.
pub data Span { key month: Month, count: Int }

pub fn month_spans(office: Office) -> List<Span> {
  spans = Month.all.map(month => Span {
    month,
    count: office.received.count(application => month.has(application.arrived)),
  })

  spans.filter(span => span.count > 0)
}
