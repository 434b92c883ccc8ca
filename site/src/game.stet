// The reader's own office, which several parts of the essay show.
import router
import ./calendar { Month, days_in_month, last_full_month }
import ./office { Order }
import ./playback { playback }
import ./promise { Promise }
import ./report
import ./scale { scale_for }
import ./tenure { Tenure }
import ./year { Plan, last_day, office_on }

pub var tenure = Tenure.from_code(router.query("year") else "")
pub var promise = Promise.from_code(router.query("promise") else "")
pub var chosen_month: Month? = none

// The plan runs ahead of the bars while a month is playing, so views are given `reported_plan`.
live plan = @tenure.plan()
live shown = playback(@plan, last_day(@plan))

pub live office = @shown.office

// The promise is always in view.
pub live scale = @shown.scale.covering(scale_for(0, @promise.days))

// Until the reader picks a month, the desk keeps up with the calendar as far as the surge's peak.
pub live desk_month =
  @chosen_month else last_full_month(min(@office.today, Month.april.end())) else :january

// These change once a month has been played, and not on every frame.
live months_played = @office.today / days_in_month
pub live reported_plan: Plan = @plan[..@months_played]
pub live reports = report.reports(@reported_plan)
pub live reported_office = office_on(last_day(@reported_plan), @reported_plan)

pub fn run_a_month(order: Order) { @tenure.run_a_month(order) }
pub fn carry_on() { @tenure.carry_on() }
pub fn undo() { @tenure.undo() }
pub fn start_over() { @tenure.start_over() }
pub fn make_promise(chosen: Promise) { @promise = chosen }
pub fn follow(month: Month) { @chosen_month = month }

// The address follows the year and the promise, not the other way round, so Back undoes neither.
task keep_in_address {
  restart on @tenure, @promise, router.url

  code = @tenure.code()
  if code == (router.query("year") else "") and @promise.code() == router.query("promise") {
    return
  }

  (days, section) = (@promise.days, router.fragment())
  own: Href = if section.is_empty() {
    "?year={code}&promise={days}"
  } else {
    "?year={code}&promise={days}#{section}"
  }

  address = router.with_current_query(own)
  router.replace(
    if @promise.code() is none { without("&promise={days}", address) } else { address }
  )
}

// The router can replace a parameter, but has no way to drop one. An address that's too odd to put
// together again keeps it.
fn without(parameter: Str, address: Href) -> Href {
  path = router.url.cut('#').0.cut('?').0
  query = address.cut('?').1 else panic("the address has a year")
  Href.on_this_site("{path}?{query.replace(parameter, "")}") else address
}
