// The reader's own office, which several parts of the essay show.
import router
import ./office { Order }
import ./playback { playback }
import ./report
import ./tenure { Tenure }
import ./year { last_day }

pub var tenure = Tenure.from_code(router.query("year") else "")

pub live plan = @tenure.plan()
live shown = playback(@plan, last_day(@plan))
live planned_reports = report.reports(@plan)

pub live office = @shown.office
pub live scale = @shown.scale

// A month's report comes out once that month has been played.
pub live reports = @planned_reports.filter(planned => planned.month.end() <= @office.today)

pub fn run_a_month(order: Order) { @tenure.run_a_month(order) }
pub fn carry_on() { @tenure.carry_on() }
pub fn undo_a_month() { @tenure.undo_a_month() }
pub fn start_over() { @tenure = Tenure() }

// The address follows the year, and not the other way round, so Back never undoes a month.
task keep_in_address {
  restart on @tenure, router.url

  code = @tenure.code()
  if code != (router.query("year") else "") { router.replace("?year={code}") }
}
