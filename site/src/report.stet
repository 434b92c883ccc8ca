// What the office reports at the end of each month.
import ./calendar { Month }
import ./measures { headline, open_age }
import ./office { Office, Order }
import ./verdict { Figures, Verdict, is_below, judge, shows_below }
import ./year { Plan, office_on }

pub type Report {
  pub readonly month: Month,
  pub readonly order: Order,
  // These three count from the start of the year.
  pub readonly received: Int,
  pub readonly closed: Int,
  pub readonly open: Int,
  // How many were open at the end of the month before.
  pub readonly open_before: Int,
  pub readonly before: Figures,
  pub readonly after: Figures,
  pub readonly verdict: Verdict,
}
  claim @received == @closed + @open
  claim if @verdict == :misleading {
    is_below(@after.headline, @before.headline) and is_below(@before.open_age, @after.open_age)
  }
  claim (@verdict == :misleading)
    == (shows_below(@after.headline, @before.headline)
      and shows_below(@before.open_age, @after.open_age))
  claim @verdict == judge(@before, @after)

// Its counts and figures are the office's own, at the start and the end of its month.
spec fn Report.is_true_of(self, plan: Plan) -> Bool {
  (start, end) = (office_on(@month.start(), plan), office_on(@month.end(), plan))
  (start.today, end.today) == (30 * Int(@month), 30 * Int(@month) + 30)
    and plan.get(Int(@month)) == @order
    and (@received, @closed, @open) == (end.received.size, end.closed.size, end.open.size)
    and @open_before == start.open.size
    and (@before.headline, @before.open_age) == (headline(start), open_age(start))
    and (@after.headline, @after.open_age) == (headline(end), open_age(end))
}

// Returns a report for each month of the plan.
pub fn reports(plan: Plan) -> List<Report> {
  claim result.size == plan.size
  claim every place in 0..result.size {
    Int(result[place].month) == place and result[place].is_true_of(plan)
  }

  // Each report takes up the pile where the one before it left off.
  claim every place in 1..result.size { result[place].open_before == result[place - 1].open }

  Month.all[..plan.size].map(month => report_for(month, plan))
}

pub fn report_for(month: Month, plan: Plan) -> Report {
  require Int(month) < plan.size
  claim result.month == month and result.is_true_of(plan)

  (earlier, office) = (office_on(month.start(), plan), office_on(month.end(), plan))
  (before, after) = (figures_of(earlier), figures_of(office))
  Report {
    month,
    order: plan[Int(month)],
    received: office.received.size,
    closed: office.closed.size,
    open: office.open.size,
    open_before: earlier.open.size,
    before,
    after,
    verdict: judge(before, after),
  }
}

fn figures_of(office: Office) -> Figures {
  Figures { headline: headline(office), open_age: open_age(office) }
}
