// Plays an office forward or backward to a day, so that its bars are seen to grow.
import ./scale { scale_to_fit }
import ./year { Plan, last_day, office_on }

const ms_per_day = 40.0
const longest_play_ms = 3500.0
const rewind_ms = 600.0

// Every frame is a real day in the office, and so the figures and the bars always agree.
pub helper playback(plan: Plan, day: Int, first_day: Int? = none) {
  var today = first_day else day
  var zoom = scale_to_fit(office_on(day, plan))

  pub live office = office_on(@today, plan)
  pub live scale = @zoom.covering(scale_to_fit(@office))

  task play {
    restart on day, plan

    // A month that was undone has no order any more, so it can't be played backward.
    @today = min(@today, last_day(plan))
    (from_day, from_zoom, to_zoom) = (@today, @zoom, scale_to_fit(office_on(day, plan)))
    if not Window.matches_media("(prefers-reduced-motion: reduce)") {
      start = await Window.next_frame()
      loop {
        progress = ((await Window.next_frame()) - start) / duration_ms(day - from_day)
        if progress >= 1.0 { break }
        @today = day_between(from_day, day, progress)
        @zoom = from_zoom.toward(to_zoom, ease_out(progress))
      }
    }

    (@today, @zoom) = (day, to_zoom)
  }
}

fn duration_ms(days_ahead: Int) -> F64 {
  if days_ahead > 0 { min(F64(days_ahead) * ms_per_day, longest_play_ms) } else { rewind_ms }
}

fn day_between(from: Int, to: Int, progress: F64) -> Int {
  (F64(from) + F64(to - from) * progress).to_int_clamped(min(from, to), max(from, to))
}

// The chart makes room early, or its tallest bar would seem to stand still.
fn ease_out(progress: F64) -> F64 {
  left = 1.0 - progress
  1.0 - left * left * left * left
}
