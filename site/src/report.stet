// What the office reports at the end of each month.
import ./calendar { Month }
import ./measures { headline, open_age }
import ./office { Office, Order }
import ./verdict { Figures, Verdict, is_below, judge }
import ./year { Plan, office_on }

pub type Report {
  pub readonly month: Month,
  pub readonly order: Order,
  // These three count from the start of the year.
  pub readonly received: Int,
  pub readonly closed: Int,
  pub readonly open: Int,
  pub readonly before: Figures,
  pub readonly after: Figures,
  pub readonly verdict: Verdict,
}
  claim @received == @closed + @open
  claim if @verdict == :misleading {
    is_below(@after.headline, @before.headline) and is_below(@before.open_age, @after.open_age)
  }

// Returns a report for each month of the plan.
pub fn reports(plan: Plan) -> List<Report> {
  Month.all[..plan.size].map(month => report_for(month, plan))
}

pub fn report_for(month: Month, plan: Plan) -> Report {
  require Int(month) < plan.size

  office = office_on(month.end(), plan)
  (before, after) = (figures_of(office_on(month.start(), plan)), figures_of(office))
  Report {
    month,
    order: plan[Int(month)],
    received: office.received.size,
    closed: office.closed.size,
    open: office.open.size,
    before,
    after,
    verdict: judge(before, after),
  }
}

fn figures_of(office: Office) -> Figures {
  Figures { headline: headline(office), open_age: open_age(office) }
}
