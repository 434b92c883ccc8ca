import ./office { Difficulty }

pub view SmallPrint() {
  <footer class="chapter">
    <h2>"How this page counts"</h2>
    <div class="points">
      <p>
        <b>"The office is invented. "</b>
        "So are its applicants. A simple case takes {Difficulty.simple.days_of_work} day of work, "
        "a routine one {Difficulty.routine.days_of_work} and a tangled one "
        "{Difficulty.tangled.days_of_work}. The clerk finishes each before starting another, and "
        "never has a day off. Every month has 30 days."
      </p>
      <p>
        <b>"Nobody goes missing. "</b>
        "Applications received always equal those closed plus those still open. In a real office "
        "some people give up, and they can vanish from all three figures."
      </p>
      <p>
        <b>"An open case has no final wait. "</b>
        "While any of a month’s applicants is waiting, their average counts only the days so far. "
        "It’s rounded down and marked “at least”. Other waits are to the nearest day."
      </p>
      <p>
        <b>"The typical wait is the median. "</b>
        "It’s the middle one of a group’s waits, or the shorter of the two in the middle. An open "
        "case counts for its days so far, so the figure is marked “at least” until half of the "
        "group have been answered within it."
      </p>
      <p>
        <b>"“Misleading” means one thing. "</b>
        "From one month’s end to the next, the headline fell while the open cases grew older on "
        "average. A change too small to show in whole days isn’t counted. The verdict is on the "
        "figure, and not on anyone’s motives."
      </p>
      <p>
        <b>"A case can be late before it closes. "</b>
        "It’s in time if it closed after no more than the promised days. It’s late if it closed "
        "after more, or is still open at the promised age or older, since it can’t close before "
        "tomorrow. Any other open case is “can’t tell yet”. The promise changes how waits are "
        "judged, and never what the clerk does."
      </p>
      <p>
        <b>"There are two shares. "</b>
        "The reported share is the percentage in time among the cases that the headline counts. A "
        "month’s share is among all of its applicants, and it’s “too early to say” until the month "
        "is over. In the table, each kind of case goes by its own people."
      </p>
      <p>
        <b>"A range can only narrow. "</b>
        "While any of a month’s applicants is “can’t tell yet”, its share runs from none of those "
        "making it to all of them. Otherwise it’s one figure, even if late cases are still open. "
        "Percentages are rounded down, but the top of a range up. A share of nobody is “no one to "
        "count”."
      </p>
    </div>
  </footer>
}
