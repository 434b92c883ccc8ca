// The opening story. Its chart stays in view, and follows the passage that's being read.
import page
import ./calendar { date_in_words }
import ./measures { Measure }
import ./passages { Passage }
import ./pile_chart { Ledger, PileChart }
import ./playback { playback }
import ./readout { Readout }
import ./scenes { Scene, story_plan }

// A passage takes over the chart once its top has risen to this far down the window.
const reading_line = 0.72

pub view Story() {
  var scene = Scene.opening

  task follow_the_reader {
    loop {
      await Window.wait_for(["scroll", "resize"])
      @scene = scene_being_read()
    }
  }

  <section class="story">
    <header class="prose"><Passage scene={:opening}/></header>
    <Stage scene={@scene}/>
    <div class="passages">
      for other in Scene.all[1..] {
        <div id="scene-{other.name}" class="passage prose" class.current={other == @scene}>
          <Passage scene={other}/>
        </div>
      }
    </div>
  </section>
}

fn scene_being_read() -> Scene {
  line = F64(Window.size().1) * reading_line
  Scene.all.last_where(scene => page.rect("#scene-{scene.name}") is some(box) and box.y < line)
    else :opening
}

view Stage(scene: Scene) {
  live shown = playback(story_plan, scene.end_of.end(), first_day: 0)
  live featured = if scene == :opening { scene.office().open.first()?.number } else { none }

  <figure class="stage sheet">
    <div class="readouts">
      for measure in Measure.all {
        <div class.resting={scene.measure is some(chosen) and chosen != measure}>
          <Readout measure={measure} office={@shown.office} month={scene.follows}/>
        </div>
      }
    </div>
    <div class="dateline">
      <p class="kicker today">{date_in_words(@shown.office.today)}</p>
      <Ledger office={@shown.office}/>
    </div>
    <PileChart kind={:story(scene.lens(), @featured)} office={@shown.office} scale={@shown.scale}/>
    <figcaption>
      if scene.lens() is some(lens) {
        <b class="marked">"{lens.side.label}:"</b>
        " {lens.describe(@shown.office)}"
      } else {
        "Each bar is an application. Pick one to see whose."
      }
    </figcaption>
  </figure>
}
