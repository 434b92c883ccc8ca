import ./calendar { Month }
import ./measures { Measure }
import ./office { Office }
import ./reading { measure_reading }

// One measure's name, its figure, and what that's an average of.
pub view Readout(measure: Measure, office: Office, month: Month) {
  live reading = measure_reading(measure, office, month)

  <span class="readout measure-{measure.name}">
    <span class="name">{measure.title(month)}</span>
    <span class="figure">
      if @reading.level() is some(days) {
        if @reading is :at_least(_) { "at least " }
        <b>"{days}"</b>
        if days == 1 { " day" } else { " days" }
      } else {
        {@reading.in_words()}
      }
    </span>
    <span class="meaning">{meaning(measure)}</span>
  </span>
}

table meaning(measure: Measure) -> Str {
  :headline => "Average wait of cases closed in the last 30 days"
  :open_age => "Average age so far of the cases that are still open"
  :eventual => "Eventual average wait of all who applied that month"
}
