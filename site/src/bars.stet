// The picture of an office: a bar for each application, as tall as its wait.
import ./calendar { Month }
import ./office { Application, Office }

// For an open application, `days` is only how long it has waited so far.
pub data Bar { application: Application, days: Int, is_open: Bool }

// Returns the bars in the order that their applications came in.
pub fn bars_of(office: Office) -> List<Bar> {
  claim result.size == office.received.size
  claim result.count(bar => bar.is_open) == office.open.size

  // A bar is drawn as finished only if its case has closed, and then at its true height.
  claim every bar in result {
    bar.is_open or any case in office.closed {
      case.application == bar.application and bar.days == case.closed - case.application.arrived
    }
  }

  closed = office.closed.map(case => Bar {
    application: case.application,
    days: case.wait(),
    is_open: false,
  })

  open = office.open.map(application => Bar {
    application,
    days: office.age(application),
    is_open: true,
  })

  (closed + open).sorted_by(bar => bar.application.number)
}

// The run of bars that belongs to a month's applicants.
pub data Span { key month: Month, count: Int }

pub fn month_spans(office: Office) -> List<Span> {
  spans = Month.all.map(month => Span {
    month,
    count: office.received.count(application => month.has(application.arrived)),
  })

  spans.filter(span => span.count > 0)
}
