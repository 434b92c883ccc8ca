// The reader's own office, which several parts of the essay show.
import router
import ./address { Choices, given_choices }
import ./calendar { Month, days_in_month, last_full_month }
import ./office { Order }
import ./playback { playback }
import ./promise { Promise }
import ./report
import ./scale { scale_for }
import ./year { Plan, last_day, office_on }

pub var tenure = given_choices().tenure
pub var promise = given_choices().promise
pub var chosen_month = given_choices().followed

pub live choices = Choices { tenure: @tenure, promise: @promise, followed: @chosen_month }

// The plan runs ahead of the bars while a month is playing, so views are given `reported_plan`.
live plan = @tenure.plan()
live shown = playback(@plan, last_day(@plan))

pub live office = @shown.office

// The promise is always in view.
pub live scale = @shown.scale.covering(scale_for(0, @promise.days))

// Until the reader picks a month, the desk keeps up with the calendar as far as the surge's peak.
pub live desk_month =
  @chosen_month else last_full_month(min(@office.today, Month.april.end())) else :january

// These change once a month has been played, and not on every frame.
live months_played = @office.today / days_in_month
pub live reported_plan: Plan = @plan[..@months_played]
pub live reports = report.reports(@reported_plan)
pub live reported_office = office_on(last_day(@reported_plan), @reported_plan)

pub fn run_a_month(order: Order) { @tenure.run_a_month(order) }
pub fn carry_on() { @tenure.carry_on() }
pub fn undo() { @tenure.undo() }
pub fn start_over() { @tenure.start_over() }
pub fn make_promise(chosen: Promise) { @promise = chosen }
pub fn follow(month: Month) { @chosen_month = month }

// The address follows the choices, not the other way round, so Back undoes none of them.
task keep_in_address {
  restart on @choices, router.url

  address.show(@choices)
}
