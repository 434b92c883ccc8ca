import ./bars { Bar, bars_of, month_spans }
import ./gridlines { Gridlines }
import ./inspector { Inspector }
import ./lens { Lens }
import ./office { Office }
import ./promise { Promise }
import ./reading { measure_reading }
import ./scale { Scale }

// The dots above an open bar take this much of the chart's height.
const trail_fraction = 0.045

// A late bar has a stripe at each step of this much.
const stripe_fraction = 0.04

// The drawing's own units are applications across and days up. A calm chart highlights a bar with a
// strip under its foot, and not a wash behind it. The lines' labels go in a margin, which a chart
// that ever has a line keeps throughout, so that its bars stay still.
pub view PileChart(
  office: Office,
  scale: Scale,
  lens: Lens? = none,
  featured: Int? = none,
  is_calm: Bool = false,
  has_margin: Bool = false,
  promise: Promise? = none,
) {
  live bars = bars_of(office)
  live stripe = scale.days * stripe_fraction

  <div
    class="pile"
    class.has-lens={lens is not none}
    class.calm={is_calm}
    class.has-margin={has_margin}
  >
    <div class="plot">
      <svg
        viewBox="0 {-scale.days} {scale.columns} {scale.days}"
        preserveAspectRatio="none"
        stroke-dasharray="{@stripe * 0.3} {@stripe * 0.7}"
        role="img"
        aria-label="A bar for each of {office.received.size} applications, as tall as its wait"
      >
        for bar in @bars key bar.application.number {
          <Column
            bar={bar}
            is_highlighted={lens?.highlights(bar, office.today) else false}
            is_calm={is_calm}
            is_late={promise?.standing(bar) == :late}
            trail={scale.days * trail_fraction}
          />
        }
      </svg>
      <Gridlines scale={scale}/>
      if promise is some(made) { <PromiseLine promise={made} scale={scale}/> }
      if lens is some(chosen) {
        <Level lens={chosen} office={office} scale={scale} promise={promise}/>
      }
      <Inspector bars={@bars} scale={scale} featured={featured} promise={promise}/>
    </div>
    <MonthAxis office={office} scale={scale}/>
  </div>
}

view Column(bar: Bar, is_highlighted: Bool, is_calm: Bool, is_late: Bool, trail: F64) {
  live left = F64(bar.application.number)

  <g class="column" class.open={bar.is_open} class.highlighted={is_highlighted}>
    if is_calm {
      <rect class="strip" x={@left} y="1.5%" width="1" height="3.5%"/>
    } else if is_highlighted {
      <rect class="highlight" x={@left} y="-100%" width="1" height="100%"/>
    }
    <rect class="bar" x={@left + 0.13} y={-bar.days} width="0.74" height={bar.days}/>
    if is_late { <path class="stripes" d="M {@left + 0.5} 0 v {-bar.days}"/> }
    if bar.is_open {
      <path class="trail" d="M {@left + 0.5} {-bar.days} v {-trail}"/>
    }
  </g>
}

// A line across the bars, at the height of the measure. Its label gives way to the promise's.
view Level(lens: Lens, office: Office, scale: Scale, promise: Promise?) {
  live reading = measure_reading(lens.measure, office, lens.month)

  if @reading.level() is some(days) {
    <div
      class="level measure-{lens.measure.name}"
      class.floor={@reading is :at_least(_)}
      class.over-promise={promise is some(made) and days >= made.days}
      class.under-promise={promise is some(made) and days < made.days}
      style.bottom="{scale.percent_up(days)}%"
      style.--down-to-promise="{scale.percent_up(days - (promise?.days else 0))}cqh"
    >
      <span>{@reading.in_words()}</span>
    </div>
  }
}

view PromiseLine(promise: Promise, scale: Scale) {
  <div class="deadline" style.bottom="{scale.percent_up(promise.days)}%">
    <span>{label_of(promise)}</span>
  </div>
}

pub view PromiseKey(promise: Promise) {
  <div class="promise-key">
    <p class="line-key">{label_of(promise)}</p>
    <p class="late-key"><i class="sample"></i><i class="sample open"></i>"Striped bars are late"</p>
  </div>
}

fn label_of(promise: Promise) -> Text { "Promise: {promise.days} days" }

view MonthAxis(office: Office, scale: Scale) {
  <div class="months" aria-hidden="true">
    for span in month_spans(office) {
      <div class="month" style.width="{scale.percent_across(span.count)}%">
        <span>{span.month.short_label()}</span>
      </div>
    }
  </div>
}

// The sum that always balances, which is also the key to the bars' colors.
pub view Ledger(office: Office) {
  <p class="ledger">
    <b>"{office.received.size}"</b>
    " received = "
    <span class="closed-count"><b>"{office.closed.size}"</b>" closed"</span>
    " + "
    <span class="open-count"><b>"{office.open.size}"</b>" still open"</span>
  </p>
}
