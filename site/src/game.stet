// The reader's own office, which several parts of the essay show.
import router
import url
import ./calendar { Month, days_in_month, last_full_month }
import ./office { Order }
import ./playback { playback }
import ./promise { Promise }
import ./report
import ./scale { scale_for }
import ./tenure { Tenure }
import ./year { Plan, last_day, office_on }

pub var tenure = Tenure.from_code(router.query("year") else "")
pub var promise = Promise.from_code(router.query("promise") else "")
pub var chosen_month = Month.from_name(router.query("follow") else "")

// The plan runs ahead of the bars while a month is playing, so views are given `reported_plan`.
live plan = @tenure.plan()
live shown = playback(@plan, last_day(@plan))

pub live office = @shown.office

// The promise is always in view.
pub live scale = @shown.scale.covering(scale_for(0, @promise.days))

// Until the reader picks a month, the desk keeps up with the calendar as far as the surge's peak.
pub live desk_month =
  @chosen_month else last_full_month(min(@office.today, Month.april.end())) else :january

// These change once a month has been played, and not on every frame.
live months_played = @office.today / days_in_month
pub live reported_plan: Plan = @plan[..@months_played]
pub live reports = report.reports(@reported_plan)
pub live reported_office = office_on(last_day(@reported_plan), @reported_plan)

pub fn run_a_month(order: Order) { @tenure.run_a_month(order) }
pub fn carry_on() { @tenure.carry_on() }
pub fn undo() { @tenure.undo() }
pub fn start_over() { @tenure.start_over() }
pub fn make_promise(chosen: Promise) { @promise = chosen }
pub fn follow(month: Month) { @chosen_month = month }

// The reader's choices, as both the address and the copied link give them.
pub live query = {
  var text = ""
  url.add_param(edit text, "year", @tenure.code())
  if @promise.code() is some(days) { url.add_param(edit text, "promise", days) }
  if @chosen_month is some(month) { url.add_param(edit text, "follow", month.name) }
  text
}

const own_parameters: List<Text> = ["year", "promise", "follow"]

// The address follows the choices, not the other way round, so Back undoes none of them.
task keep_in_address {
  restart on @query, router.url

  if @tenure.code() == (router.query("year") else "")
      and @promise.code() == router.query("promise")
      and @chosen_month?.name == router.query("follow") {
    return
  }

  router.replace(with_choices(router.url, @query))
}

// Keeps the address's other parameters and its fragment. The router can replace a parameter, but
// has no way to drop one.
fn with_choices(address: Str, choices: Str) -> Href {
  page = address.cut('#').0
  var relative = "?{choices}"
  for parameter in (page.cut('?').1 else "").split('&') {
    is_own = own_parameters.any(name => url.find_param(parameter, name) is not none)
    if not is_own and not parameter.is_empty() { relative.add("&{parameter}") }
  }

  // A browser escapes all that an Href can't hold, apart from a backslash.
  relative.add(address[page.size..])
  safe_href(relative.replace(`\`, "%5C")) else panic("a query is a safe address")
}
