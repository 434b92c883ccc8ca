import ./calendar { Month }
import ./measures { Cohort }
import ./office { Office }
import ./promise { Promise }
import ./share { Share, cohort_share, reported_share }

// An office's two shares, each in the color of the measure that counts the same people.
pub view Shares(office: Office, month: Month, promise: Promise) {
  <div class="share measure-headline">
    <dt>"Reported share"</dt>
    <Percentage share={reported_share(office, promise)}/>
    <dd class="whom">"Of the cases that the headline counts"</dd>
  </div>
  <div class="share measure-eventual">
    <dt>"{month.label}’s share"</dt>
    <Percentage share={cohort_share(office, Cohort { month }, promise)}/>
    <dd class="whom">"Of all who applied that month"</dd>
  </div>
}

view Percentage(share: Share) {
  <dd class="amount">
    match share {
      :percent(percent) => <b>"{percent}%"</b>
      :between(low, high) => {
        "between "<b>"{low}%"</b>" and "<b>"{high}%"</b>
      }
      :nobody | :too_early => "{share.in_words()}"
    }
  </dd>
}

pub view LateCount(office: Office, promise: Promise) {
  live late = promise.late_in_pile(office)

  <div class="share measure-open_age">
    <dt>"Already late"</dt>
    <dd class="amount">
      if office.open.is_empty() {
        "nobody is waiting"
      } else {
        <b>
          if @late == 0 { "none" } else { "{@late}" }
        </b>
        " of the {office.open.size} waiting"
      }
    </dd>
    <dd class="whom">"Open for {promise.days} days or more"</dd>
  </div>
}
