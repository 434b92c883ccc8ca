// The reader's own office, which several parts of the essay show.
import ./office { Order }
import ./report
import ./tenure { Tenure }
import ./year { last_day, office_on }

pub var tenure = Tenure()

pub live plan = @tenure.plan()
pub live office = office_on(last_day(@plan), @plan)
pub live reports = report.reports(@plan)

pub fn run_a_month(order: Order) { @tenure.run_a_month(order) }
pub fn carry_on() { @tenure.carry_on() }
pub fn undo_a_month() { @tenure.undo_a_month() }
pub fn start_over() { @tenure = Tenure() }
