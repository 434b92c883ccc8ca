import ./bars { Bar, bars_of, month_spans }
import ./gridlines { Gridlines }
import ./inspector { Inspector }
import ./lens { Lens }
import ./office { Office }
import ./promise { Promise }
import ./reading { measure_reading }
import ./scale { Scale }

// The dots above an open bar take this much of the chart's height.
const trail_fraction = 0.045

// A late bar has a stripe at each step of this much.
const stripe_fraction = 0.04

pub type ChartKind =
  // The story's chart highlights with a wash behind the bars, and may tell of one bar unasked.
  | story(lens: Lens?, featured: Int?)
  // The desk's highlights with a strip under the bars, and shows the promise's line and stripes.
  | desk(lens: Lens, promise: Promise)
  // Each of the four offices has just its bars, with no line and so no margin for a label.
  | rival

fn ChartKind.lens(self) -> Lens? {
  match self {
    :story(lens, _) => lens
    :desk(lens, _) => lens
    :rival => none
  }
}

// The drawing's own units are applications across and days up.
pub view PileChart(kind: ChartKind, office: Office, scale: Scale) {
  live lens = kind.lens()
  live featured = if kind is :story(_, number) { number } else { none }
  live promise: Promise? = if kind is :desk(_, made) { made } else { none }
  live is_desk = kind is :desk(_, _)
  live bars = bars_of(office)
  live stripe = scale.days * stripe_fraction

  <div
    class="pile"
    class.story-chart={kind is :story(_, _)}
    class.desk-chart={@is_desk}
    class.has-lens={@lens is not none}
  >
    <div class="plot">
      <svg
        viewBox="0 {-scale.days} {scale.columns} {scale.days}"
        preserveAspectRatio="none"
        stroke-dasharray="{@stripe * 0.3} {@stripe * 0.7}"
        role="img"
        aria-label="A bar for each of {office.received.size} applications, as tall as its wait"
      >
        for bar in @bars key bar.application.number {
          <Column
            bar={bar}
            is_highlighted={@lens?.highlights(bar, office.today) else false}
            has_strip={@is_desk}
            is_late={@promise?.standing(bar) == :late}
            trail={scale.days * trail_fraction}
          />
        }
      </svg>
      <Gridlines scale={scale}/>
      if @promise is some(made) { <PromiseLine promise={made} scale={scale}/> }
      if @lens is some(chosen) {
        <Level lens={chosen} office={office} scale={scale} promise={@promise}/>
      }
      <Inspector bars={@bars} scale={scale} featured={@featured} promise={@promise}/>
    </div>
    <MonthAxis office={office} scale={scale}/>
  </div>
}

view Column(bar: Bar, is_highlighted: Bool, has_strip: Bool, is_late: Bool, trail: F64) {
  live left = F64(bar.application.number)

  <g class="column" class.open={bar.is_open} class.highlighted={is_highlighted}>
    if has_strip {
      <rect class="strip" x={@left} y="1.5%" width="1" height="3.5%"/>
    } else if is_highlighted {
      <rect class="highlight" x={@left} y="-100%" width="1" height="100%"/>
    }
    <rect class="bar" x={@left + 0.13} y={-bar.days} width="0.74" height={bar.days}/>
    if is_late { <path class="stripes" d="M {@left + 0.5} 0 v {-bar.days}"/> }
    if bar.is_open {
      <path class="trail" d="M {@left + 0.5} {-bar.days} v {-trail}"/>
    }
  </g>
}

// A line across the bars, at the height of the measure. Its label gives way to the promise's.
view Level(lens: Lens, office: Office, scale: Scale, promise: Promise?) {
  live reading = measure_reading(lens.measure, office, lens.month)

  if @reading.level() is some(days) {
    <div
      class="level measure-{lens.measure.name}"
      class.floor={@reading is :at_least(_)}
      style.bottom="{scale.percent_up(days)}%"
    >
      if promise is some(made) {
        <span
          class={if days >= made.days { "over-promise" } else { "under-promise" }}
          style.--down-to-promise="{scale.percent_up(days - made.days)}cqh"
        >
          {@reading.in_words()}
        </span>
      } else {
        <span>{@reading.in_words()}</span>
      }
    </div>
  }
}

view PromiseLine(promise: Promise, scale: Scale) {
  <div class="promise-line" style.bottom="{scale.percent_up(promise.days)}%">
    <span>{label_of(promise)}</span>
  </div>
}

pub view PromiseKey(promise: Promise) {
  <div class="promise-key">
    <p class="promise-line-key">{label_of(promise)}</p>
    <p class="late-key"><i class="sample"></i><i class="sample open"></i>"Striped bars are late"</p>
  </div>
}

fn label_of(promise: Promise) -> Text { "Promise: {promise.days} days" }

view MonthAxis(office: Office, scale: Scale) {
  <div class="months" aria-hidden="true">
    for span in month_spans(office) {
      <div class="month" style.width="{scale.percent_across(span.count)}%">
        <span>{span.month.short_label()}</span>
      </div>
    }
  </div>
}

// The sum that always balances, which is also the key to the bars' colors.
pub view Ledger(office: Office) {
  <p class="ledger">
    <b>"{office.received.size}"</b>
    " received = "
    <span class="closed-count"><b>"{office.closed.size}"</b>" closed"</span>
    " + "
    <span class="open-count"><b>"{office.open.size}"</b>" still open"</span>
  </p>
}
