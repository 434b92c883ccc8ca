// The reader's own office, which several parts of the essay show.
import router
import ./calendar { last_full_month }
import ./office { Order }
import ./playback { playback }
import ./report
import ./tenure { Tenure }
import ./year { last_day, office_on }

pub var tenure = Tenure.from_code(router.query("year") else "")

pub live plan = @tenure.plan()
live shown = playback(@plan, last_day(@plan))
live planned_reports = report.reports(@plan)

pub live office = @shown.office
pub live scale = @shown.scale

// These change once a month has been played, and not on every frame.
live reported_day = last_full_month(@office.today)?.end() else 0
pub live reports = @planned_reports.filter(planned => planned.month.end() <= @reported_day)
pub live reported_office = office_on(@reported_day, @plan)

pub fn run_a_month(order: Order) { @tenure.run_a_month(order) }
pub fn carry_on() { @tenure.carry_on() }
pub fn undo_a_month() { @tenure.undo_a_month() }
pub fn start_over() { @tenure = Tenure() }

// The address follows the year, and not the other way round, so Back never undoes a month.
task keep_in_address {
  restart on @tenure, router.url

  code = @tenure.code()
  if code != (router.query("year") else "") { router.replace("?year={code}") }
}
