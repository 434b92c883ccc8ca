// The same applications under each order, beside the reader's own year.
import ./calendar { Month }
import ./game
import ./measures { Measure }
import ./office { Office, Order }
import ./pile_chart { Ledger, PileChart }
import ./readout { Readout }
import ./scale { Scale, scale_to_fit }
import ./share_readout { Shares }
import ./tenure { Tenure }
import ./year { office_on }

pub view Comparison() {
  <section id="comparison" class="chapter">
    <header class="prose">
      <h2>"Same pile, four offices"</h2>
      <p>
        "These offices get the same applications on the same days, and have the same clerk. Three "
        "keep to one order from March on, and the fourth is yours. They’re drawn to one scale. "
        "All four make your promise, and follow the month that you pick at your desk."
      </p>
    </header>
    <Rivals/>
  </section>
}

view Rivals() {
  var month_number = Int(Month.august)

  live month = Month.all[@month_number]
  live rivals = Order.all.map(order => office_on(@month.end(), Tenure.keeping_to(order).plan()))
  live yours = office_on(@month.end(), game.reported_plan)
  live scale = scale_for_all(@yours, @rivals)

  <label class="when">
    <span class="kicker">"End of {@month.label}"</span>
    <input
      type="range"
      aria-label="Month to compare"
      aria-valuetext={@month.label}
      min={Int(Month.march)}
      max={Int(Month.december)}
      value={edit @month_number}
    />
  </label>
  <div class="rivals">
    for order in Order.all {
      <figure class="rival sheet">
        <figcaption><h3>{order.label}</h3><p>{character(order)}</p></figcaption>
        <Portrait office={@rivals[Int(order)]} scale={@scale}/>
      </figure>
    }
    <figure class="rival yours sheet">
      <figcaption>
        <h3>"Your office"</h3><p>"Whichever order you choose, somebody does the waiting."</p>
      </figcaption>
      if @yours.today == @month.end() {
        <Portrait office={@yours} scale={@scale}/>
      } else {
        <p class="not-yet">
          "You haven’t run {@month.label} yet. "<a href="#office">"Go to your office"</a>
        </p>
      }
    </figure>
  </div>
}

fn scale_for_all(yours: Office, rivals: [Office]) -> Scale {
  var scale = scale_to_fit(yours)
  for rival in rivals { scale = scale.covering(scale_to_fit(rival)) }
  scale
}

table character(order: Order) -> Str {
  :oldest  => "The delay is shared out. It has the worst headline of the three, but nobody is passed over."
  :newest  => "Most people sail through. Those who get buried stay there until the clerk has time to spare."
  :easiest => "Fewer people are kept waiting, which is a real gain. The tangled cases pay for it."
}

view Portrait(office: Office, scale: Scale) {
  live followed = game.chosen_month else :april

  <div class="readouts">
    for measure in Measure.all {
      <Readout measure={measure} office={office} month={@followed}/>
    }
  </div>
  <PileChart kind={:rival} office={office} scale={scale}/>
  <Ledger office={office}/>
  <div class="in-time">
    <p class="kicker">"Answered within {game.promise.days} days"</p>
    <dl><Shares office={office} month={@followed} promise={game.promise}/></dl>
  </div>
}
