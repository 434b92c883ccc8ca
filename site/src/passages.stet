// The words of the opening story.
import ./measures { Measure }
import ./report { report_for }
import ./scenes { Scene, story_plan }
import ./verdict_card { VerdictCard }
import ./words { people }

pub view Passage(scene: Scene) {
  match scene {
    :opening => <Opening/>
    :quiet => <Quiet/>
    :surge => <Surge/>
    :headline => <Headline/>
    :quick_fix => <QuickFix/>
    :left_out => <LeftOut/>
    :open_age => <OpenAge/>
    :survivors => <Survivors/>
    :known => <Known/>
    :unknown => <Unknown/>
    :reckoning => <Reckoning/>
  }
}

view Quote(scene: Scene, of: Measure) {
  <b class="quote measure-{of.name}">{scene.quote(of)}</b>
}

view Opening() {
  <p class="kicker">"Processing times, explained"</p>
  <h1>"The Wait They Report"</h1>
  <p class="lead">
    "The portal says that a permit takes "<Quote scene={:opening} of={:headline}/>
    ". The people in the queue have waited "<Quote scene={:opening} of={:open_age}/>
    " on average, and counting. Nobody is lying."
  </p>
  <p class="aside">"Scroll to see how, or "<a href="#office">"run the office yourself"</a>"."</p>
}

view Quiet() {
  <h2>"Every bar is somebody’s wait"</h2>
  <p>
    "Go back to winter at the Saltmarsh Permit Office, which we invented. It has one clerk, who "
    "takes applications in the order they come."
  </p>
  <p>
    "A bar starts on the day that someone applies. It grows while the case is "
    <b class="quote measure-open_age">"open"</b>", and stops when it’s "
    <b class="quote measure-headline">"closed"</b>". For now, none gets very tall."
  </p>
}

view Surge() {
  <h2>"Then comes the surge"</h2>
  <p>
    "A new bylaw sends half the town for a permit. In March, April and May, work comes in faster "
    "than the clerk can do it."
  </p>
  <p>
    "By the end of June the rush is over, but the pile isn’t. "
    "There are {people(Scene.surge.office().open.size)} in it. So how long is the wait?"
  </p>
}

view Headline() {
  <p class="kicker">"The first answer"</p>
  <h2>"Ask those who just left"</h2>
  <p>
    "Take the cases that closed in the last 30 days, and average their waits. That makes "
    <Quote scene={:headline} of={:headline}/>", and it’s the headline on the portal."
  </p>
  <p>"It’s a reasonable choice. It’s recent, and every wait in it is a finished fact."</p>
}

view QuickFix() {
  <h2>"The minister would like a smaller number"</h2>
  <p>
    "There’s no money for a second clerk. So in July the office changes just one thing, and takes "
    "the "<em>"newest"</em>" application first."
  </p>
  <p>
    "By the end of August the headline is "<Quote scene={:quick_fix} of={:headline}/>
    ". Nobody has worked any faster."
  </p>
}

view LeftOut() {
  <h2>"Now look at who isn’t in it"</h2>
  <p>
    "A case counts toward the headline only when it closes. Until then it can grow as old as it "
    "likes, and the figure will never know."
  </p>
  <p>"Look back a month, to July, when the order changed."</p>
  <div class="sheet"><VerdictCard report={report_for(:july, story_plan)}/></div>
}

view OpenAge() {
  <p class="kicker">"The second answer"</p>
  <h2>"Ask those who are still here"</h2>
  <p>
    "The open cases are "<Quote scene={:open_age} of={:open_age}/>" old on average, up from "
    <Quote scene={:headline} of={:open_age}/>" in June. These are the people who read the "
    "portal and wonder whether their form was lost."
  </p>
}

view Survivors() {
  <h2>"That leaves people out too"</h2>
  <p>
    "Anyone who gets an answer drops out of this figure, so it gives no credit for August’s quick "
    "decisions, which were real."
  </p>
  <p>"And an age isn’t a final wait. Nobody knows yet where the open bars will stop."</p>
}

view Known() {
  <p class="kicker">"The third answer"</p>
  <h2>"Follow one month to the end"</h2>
  <p>
    "Take everyone who applied in April, lucky or not. They all have their answers now, and they "
    "waited "<Quote scene={:known} of={:eventual}/>" on average."
  </p>
  <p>
    "This is nearest to what an applicant wants to know. But it leaves out every other month, and "
    "it’s old news by the time it’s ready."
  </p>
}

view Unknown() {
  <h2>"For June, it isn’t ready"</h2>
  <p>
    "June’s applicants are still in the pile. We can’t drop them, and we can’t pretend that they "
    "were answered today. All we can say is that their average will be "
    <Quote scene={:unknown} of={:eventual}/>"."
  </p>
}

view Reckoning() {
  <h2>"The bill comes in"</h2>
  <p>
    "In September the office goes back to the oldest first. June’s wait turns out to be "
    <Quote scene={:reckoning} of={:eventual}/>"."
  </p>
  <p>
    "Those long waits count at last, and October’s headline is "
    <Quote scene={:reckoning} of={:headline}/>
    ". The office looks dreadful just as it’s putting things right."
  </p>
}
