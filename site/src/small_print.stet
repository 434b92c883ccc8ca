import ./office { Difficulty }

pub view SmallPrint() {
  <footer class="chapter">
    <h2>"How this page counts"</h2>
    <div class="points">
      <p>
        <b>"The office is invented. "</b>
        "So are its applicants. A simple case takes {Difficulty.simple.days_of_work} day of work, "
        "a routine one {Difficulty.routine.days_of_work} and a tangled one "
        "{Difficulty.tangled.days_of_work}. The clerk finishes each before starting another, and "
        "never has a day off. Every month has 30 days."
      </p>
      <p>
        <b>"Nobody goes missing. "</b>
        "Applications received always equal those closed plus those still open. In a real office "
        "some people give up, and they can vanish from all three figures."
      </p>
      <p>
        <b>"An open case has no final wait. "</b>
        "While any of a month’s applicants is waiting, their average counts only the days so far. "
        "It’s rounded down and marked “at least”. Other figures are to the nearest day."
      </p>
      <p>
        <b>"“Misleading” means one thing. "</b>
        "From one month’s end to the next, the headline fell while the open cases grew older on "
        "average. A change too small to show in whole days isn’t counted. The verdict is on the "
        "figure, and not on anyone’s motives."
      </p>
    </div>
  </footer>
}
