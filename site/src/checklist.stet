import icons { Icon }
import ./challenges { Challenge }
import ./report { Report }

pub view Checklist(reports: List<Report>) {
  <div class="checklist">
    <p class="kicker">"Can you do all four in one year?"</p>
    <ul>
      for challenge in Challenge.all {
        first = reports.first_where(report => challenge.is_met_by(report))
        <li class.done={first is not none}>
          <Icon name={if first is none { icons.circle } else { icons.circle_check }}/>
          <span>
            "{challenge.label} "
            if first is some(report) { <b>"Done in {report.month.label}."</b> }
          </span>
        </li>
      }
    </ul>
  </div>
}
