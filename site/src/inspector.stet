// Lies over a chart, and tells the story of the bar that's pointed at, tapped or reached by keys.
import ./applicants { name_of, outcome_of, request_of, standing_of }
import ./bars { Bar }
import ./promise { Promise }
import ./scale { Scale }

// `featured` is the bar to tell of while the reader has picked none.
pub view Inspector(bars: List<Bar>, scale: Scale, featured: Int?, promise: Promise?) {
  var picked: Int? = none

  live shown = if (@picked else featured) is some(number) { bars.get(number) } else { none }

  fn point(event: PointerEvent) {
    @picked = (event.x / event.width * scale.columns).floor().to_int()
  }

  fn press(event: KeyEvent) {
    if event.alt or event.ctrl or event.meta { return }  // Those are the browser's shortcuts.
    if event.key == "Escape" { @picked = none } else { step(event) }
  }

  fn step(event: KeyEvent) {
    last = max(bars.size - 1, 0)
    here = @shown?.application.number
    next = match event.key {
      "ArrowLeft" => (here else bars.size) - 1
      "ArrowRight" => (here else -1) + 1
      "Home" => 0
      "End" => last
      else => return
    }

    event.prevent_default()
    @picked = next.clamp(0, last)
  }

  <div
    class="inspector"
    tabindex="0"
    role="slider"
    aria-label="Applicant"
    aria-valuemin="0"
    aria-valuemax={bars.size}
    aria-valuenow={(@shown?.application.number else -1) + 1}
    aria-valuetext={if @shown is some(bar) { spoken(bar, promise) } else { "None chosen" }}
    on.pointermove={point(event)}
    on.click={point(event)}
    on.pointerleave={if not event.touch { @picked = none }}
    on.pointercancel={@picked = none}
    on.blur={@picked = none}
    on.keydown={press(event)}
  >
    if @shown is some(bar) { <Callout bar={bar} scale={scale} promise={promise}/> }
  </div>
}

fn spoken(bar: Bar, promise: Promise?) -> Text {
  story = "{name_of(bar.application)}. {request_of(bar.application)} {outcome_of(bar)}"
  if promise is some(made) { "{story} {standing_of(bar, made)}" } else { story }
}

view Callout(bar: Bar, scale: Scale, promise: Promise?) {
  live across = scale.percent_to_middle(bar.application.number)

  <div class="pointer" style.left="{@across}%" style.bottom="{scale.percent_up(bar.days)}%">
    <div class="callout" class.leftward={@across > 50.0} class.open={bar.is_open}>
      <b>{name_of(bar.application)}</b>
      <span>{request_of(bar.application)}</span>
      <b class="outcome">{outcome_of(bar)}</b>
      if promise is some(made) { <span class="standing">{standing_of(bar, made)}</span> }
    </div>
  </div>
}
