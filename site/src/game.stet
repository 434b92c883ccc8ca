// The reader's own office, which several parts of the essay show.
import router
import ./calendar { days_in_month }
import ./office { Order }
import ./playback { playback }
import ./report
import ./tenure { Tenure }
import ./year { Plan, last_day, office_on }

pub var tenure = Tenure.from_code(router.query("year") else "")

// The plan runs ahead of the bars while a month is playing, so views are given `reported_plan`.
live plan = @tenure.plan()
live shown = playback(@plan, last_day(@plan))

pub live office = @shown.office
pub live scale = @shown.scale

// These change once a month has been played, and not on every frame.
live months_played = @office.today / days_in_month
pub live reported_plan: Plan = @plan[..@months_played]
pub live reports = report.reports(@reported_plan)
pub live reported_office = office_on(last_day(@reported_plan), @reported_plan)

pub fn run_a_month(order: Order) { @tenure.run_a_month(order) }
pub fn carry_on() { @tenure.carry_on() }
pub fn undo() { @tenure.undo() }
pub fn start_over() { @tenure.start_over() }

// The address follows the year, and not the other way round, so Back never undoes a month.
task keep_in_address {
  restart on @tenure, router.url

  code = @tenure.code()
  if code == (router.query("year") else "") { return }

  section = router.fragment()
  address: Href = if section.is_empty() { "?year={code}" } else { "?year={code}#{section}" }
  router.replace(router.with_current_query(address))
}
