// The essay's ending: two notices that the same office could publish on the same day.
import icons { Icon }
import ./calendar { date_in_words }
import ./game
import ./measures { Measure, headline }
import ./notice { notice }
import ./reading { reading_of }
import ./scenes { Scene }
import ./share { reported_share }

pub view Portal() {
  live is_yours = game.tenure.has_begun()
  live office = if @is_yours { game.reported_office } else { Scene.opening.office() }

  <section id="portal" class="chapter">
    <header class="prose">
      <h2>"So what should the portal say?"</h2>
      <p>
        "No one figure is the real wait. Each leaves somebody out, but they leave out different "
        "people, so publish all three and say whom each is about."
      </p>
      <p class="aside">
        "Both notices are true of "
        if @is_yours { "your office" } else { "the office in the story" }
        " ({date_in_words(@office.today)})."
      </p>
    </header>
    <div class="notices">
      <Notice caption="What it says">
        <p>"Average processing time"</p>
        <p class="boast">{reading_of(headline(@office)).in_words()}</p>
        <p class="kept">
          <b>{reported_share(@office, game.promise).in_words()}</b>
          " answered within {game.promise.days} days"
        </p>
      </Notice>
      <Notice caption="What it could say">
        <dl>
          for measure in Measure.all {
            <div class="measure-{measure.name}">
              <dt>{heading(measure)}</dt>
              <dd>{notice(measure, @office, game.promise)}</dd>
            </div>
          }
        </dl>
      </Notice>
    </div>
  </section>
}

table heading(measure: Measure) -> Str {
  :headline => "Recent decisions"
  :open_age => "If you’re still waiting"
  :eventual => "From start to finish"
}

view Notice(caption: Str, children: view()) {
  <figure>
    <figcaption class="kicker">{caption}</figcaption>
    <div class="notice">
      <p class="masthead"><Icon name={icons.landmark}/>"Saltmarsh Permit Office"</p>
      <div class="contents">
        <h3>"How long does it take?"</h3>
        children()
      </div>
    </div>
  </figure>
}
