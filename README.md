# The Wait They Report

An interactive essay on why a published processing time differs from what applicants experience. One invented permit office has three honest waiting times: the average for the cases that it closed in the last 30 days (the headline), the age of those still open, and the eventual wait of one month's applicants.

Scroll through the story, and then run the office through the same surge, taking the oldest, the newest or the easiest first each month. Every application is a bar that grows until it's closed. Choose a measure to highlight whom it leaves out. Point at a bar, tap it or use the arrow keys to see whose it is. Promise an answer within so many days, and see for whom that's kept. Your year, your promise and the month that you follow are kept in the address, so they can be reloaded or shared.

It's written in Stet, and runs in the browser with no server. Stet's pages are experimental, and this one has been tried only in Chromium.

    stet run --watch    # serves it, and needs Node 22.15 or later
    stet test
    stet prove
    stet release        # writes the site to site/dist

## The rules that it keeps

The proofs are about the figures that the page works out. How it draws and words them is [only tested](#whats-only-tested), apart from the few words that are quoted below. A proof about the office holds for any arrivals and any orders, and one about the year or its reports holds for the invented arrivals and any orders. They all trust Stet's compiler and runtime, and none rules out a panic or a number too large for 64 bits.

Some rules say that a figure won't change later. That's whatever orders come next, but not after Undo or "Start over" takes back a month that had begun, since that makes a different year.

**Applications received always equal those closed plus those still open.**
- Proved: the counts add up, and they're the very same applications, so nobody is lost or counted twice (`office.stet`).
- Proved: each month that's run has one report, whose three counts are the office's own at that month's end. It starts from the pile that the month before ended with (`report.stet`).
- Proved: the report's sentence about the pile says "grew" just when the pile grew, and is left out just when the month began and ended with nobody waiting (`commentary.stet`).
- Proved: each application has just one bar, in the order that they came in. The open bars are those of the people still waiting, and each is as tall as that wait so far (`bars.stet`).
- Proved: on any day, the office has received all of the year's earlier arrivals and no others (`year.stet`). Reading the arrivals from their text is only tested.

**Unfinished cases are never treated as having a known final wait.**
- Proved: the headline averages just the cases that closed in the last 30 days, and the age of open cases just those still open (`measures.stet`).
- Proved: a bar is marked finished only if its case has closed, and then it's as tall as that wait (`bars.stet`).
- Proved: once a month is over, its eventual wait counts all of its applicants. It's "at least" while any of them is waiting, and a plain figure otherwise. The same goes for each kind of case on its own (`measures.stet`, `calendar.stet`).
- Proved: an average that's "at least" is rounded down, and the others go to the nearest day. In words, such a wait begins "at least", and so does its figure in a tip on the year's chart (`reading.stet`, `series.stet`).
- Proved: once a month is over, its [typical wait](#the-typical-wait) is the middle one among all of its applicants, with an open case counted by its days so far. It's a plain figure just when half of them or more have been answered within it, and "at least" otherwise. The same goes for each kind of case on its own (`typical.stet`).
- Proved: a plain eventual or typical wait never changes later, and an "at least" never turns out to be too high (`eventual_foresight.stet`, `typical_foresight.stet`).

**An improvement is called misleading only when the headline falls while the waiting cases grow older on average.**
- Proved: a month is called misleading just when its figures, in whole days, show both changes. The exact averages have then made both changes too, so rounding can let a month off but never accuses one (`verdict.stet`).
- Proved: the figures that a report compares are the office's own, at the start and the end of its month (`report.stet`).
- Proved: each of the other verdicts is true of those whole days. If there are two headlines to compare and the pile shows as older, the verdict says so. A pile that began the month empty has no age, so it never counts as older (`verdict.stet`).

**In time, late and can't tell yet add up to those who applied, and the three kinds add up to All.**
- Proved: both sums hold under every promise. Each count takes in just the people that [its rule](#the-promise) names, and so does the count of those waiting who are already late. Each bar is judged by the same rule (`promise.stet`).
- Proved: each share is of the people that its rule names, and is rounded as the rule says. Once a month is over, its share is a range just when some can't be told yet, and in words a range begins "between". It's never a plain 100% while one of its applicants is late or could be (`share.stet`).

**Under one promise, nobody in time or late ever changes sides, a range only narrows, and the final share lies within it.**
- Proved of each bar, and of the share of a month or of one kind of its cases. Once such a share is one figure, it never changes (`promise_foresight.stet`).

**The clerk follows the reader's orders.**
- Proved: running a month adds its order, and "Same to year's end" repeats the last order through December (`tenure.stet`).
- Proved: "Start over" erases every order, and Undo straight after it gives back exactly that year. While the year has any orders, Undo drops just the last (`tenure.stet`).
- Proved: each day is worked under its month's order (`year.stet`). A free clerk takes the case which that order puts first, and a tie goes to whichever came in first (`office.stet`).
- Proved: a case closes after just its days of work, even if the order changes meanwhile, and the clerk never idles while anyone waits (`office.stet`).

No rule above relies on a check at run time.

### What's only tested

- **Which figure goes where:** the office, day, month, kind and promise that each table row, notice, tip and chart is given.
- **The words:** the printed numbers, the stamps, the challenges and the notices. The large figures have wording of their own, so even their "at least" and "between" are only tested. One thing is proved of the notices: the months chosen for them include the earliest past month whose applicants are still waiting (`notice.stet`).
- **The drawing:** whom each measure highlights, the stripes, the charts' heights, the labels and the animation.
- **The controls:** that each button does what it says, the keys, the focus, finding the bar under a pointer, keeping the year, the promise and the followed month in the address, and what a reload forgets.

`model.tests` is a second office, which shares only the text of the arrivals with the real one, and has to stay that separate. `audit.tests` compares the books, bars, figures, highlighting, standings, shares and typical waits with it for generated plans and days. `page_audit.tests` reads the page itself back against it, in years that between them earn every verdict, frame by frame through a month, and while the desk's buttons are pressed at random. `app.tests` checks that no table or cell is cut off, at 26 widths with a finger and with a mouse. `pile_chart.tests` checks the lines' labels in four years and four windows. `trend_chart.tests` taps every month's column. `address.tests` makes random choices, and opens the address and the copied link in another browser. `story.tests` goes through every passage, in windows from a desktop's down to one at 400% zoom. `desk.tests` presses each of the desk's buttons by keyboard until it's unavailable, and `inspector.tests` tries every chart's keys with each modifier. The page hasn't been tried with a screen reader.

The story's figures are computed, but its sentences were written for this year's arrivals, so reread `passages.stet` if you change `year.stet`.

## The promise

The reader promises an answer within 14, 30, 60 or 90 days. That changes how waits are judged, and never what the clerk does. It starts at 30, and the address and the copied link keep any other choice, as `&promise=60`. Any other value means 30, and is dropped from the address. Undo, "Start over" and Back leave it alone.

- An application is **in time** if it closed after no more than the promised days. It's **late** if it closed after more, or is still open at the promised age or older, since it can't close before tomorrow. Any other open case is **can't tell yet**.
- **The reported share** is the percentage in time among the cases that the headline counts.
- **A month's share** is the percentage in time among all of its applicants. It's "too early to say" until the month is over. While any is "can't tell yet", it's a range, from none of those making it to all of them. Otherwise it's one figure, even if late cases are still open.
- Percentages are rounded down, but the top of a range up. A share of nobody is "no one to count".
- The desk's table splits the followed month into Simple, Routine, Tangled and All. Each row's share and eventual wait go by its own people. Until the month is over, it counts those who have applied so far.
- The desk's figures and table keep up with the bars. The books and the notices move on at each month's end. The books give the reported share as it was at that month's end, and the month's own as it's known today, both under the present promise.
- Only the desk's chart shows the promise, and it's always tall enough for the promise's line. Its late bars are striped.

## The followed month

A copied link opens with the year, the promise and the picked month that its sender had.

- Once a month is picked at the desk, the address and the copied link keep it, as `&follow=may`: its full name in lower case. Until then they have no `follow`. Any other value means that no month is picked, and is dropped from the address.
- Opening such a link counts as picking that month, even if the year hasn't reached it. The desk still opens on the headline.
- The four offices follow the month that's picked, and April until one is.
- Undo, "Start over" and Back leave the month alone. Picking one keeps the rest of the address, and doesn't move the page.

## The typical wait

**The typical wait** of a group is the middle one of their waits, from shortest to longest, or the shorter of the two in the middle. It's "too early to say" until the month is over, and "no one to count" for a group of nobody.

- The ticket didn't say how to count someone who is still waiting, and an unfinished case has no final wait. So it counts for its days so far, and the typical wait is "at least" the middle one. Once half of the group or more have been answered within that many days, nobody who is waiting can move it, and it's a plain figure. That can be long before the eventual wait is known.
- Each row of the desk's table gives it for that row's own people, and "What it could say" for each month that it names. Nothing else uses it, and the promise has no effect on it.

## On any screen

- From 320 pixels up, with a finger or a mouse, both tables show every word and figure whole, and neither scrolls sideways. The books are cards on a phone, and have smaller text on a narrow tablet.
- No line's label hides a bar, the scale's numbers or another label. Labels are in a margin beside the chart, where the measure's gives way to the promise's. In a window under 640 pixels wide, the promise's is in the key below the chart, and the measure's is left off, as its figure stands above.
- On the year's chart, a mouse gets a month's tip from a dot. A finger or a pen gets it by a tap anywhere in a reported month's column, and it's wholly inside the window. It goes at the next tap elsewhere, when its month is undone, when the chart is scrolled out of sight, or when a mouse comes over the chart. A drag scrolls the essay, and picks no month.

## Where the brief was silent

- There's one clerk, who finishes a case before taking another. A tie goes to whichever came in first. Every month has 30 days.
- The reader takes over on the first of March. The year stops at the end of December, and what's open then stays unknown.
- Verdicts compare whole days, so a change too small to show in them isn't counted, and "How this page counts" says so. A month that begins or ends with nobody waiting isn't called misleading, since an empty pile has no age.
- The pile's size doesn't change a verdict, but each monthly report ends with it, as in "The pile grew from 24 to 27 cases." Those are the open cases at the end of the month before and of this one. The sentence is left out if both are zero, and a pile of one is "1 case".
- A month's eventual wait is "too early to say" until that month is over, as a latecomer could still lower it.
- Undo straight after "Start over" brings back the whole erased year, and any other Undo drops just the last month. Running a month or reloading forgets the erased year. Changing the measure, the promise or the month that's followed doesn't.
- A button at the desk that's unavailable does nothing, but keeps the focus and can be reached by Tab. So a press never moves the focus or the page.
- A chart leaves to the browser any key that's pressed with Alt, Ctrl or Meta. It leaves Up and Down too, so that they scroll the essay.
- The desk's chart highlights with a strip under the bars, which is yellow for the chosen group and gray for the other. The story's chart has a wash behind them.
- A month's dots on the year's chart can cover each other, so the tip of each gives the month and all three of its figures, named and worded as in the books.
- The page is served from the top of a site. For a folder, set `base` in `site.Config`.

## Known limits

- Choosing the month that "Follow applicants from" already shows doesn't count as picking it.
- The dots on the year's chart can't be reached by keyboard. The books have the same figures.
- At 400% zoom, the story's opening box covers about half of the bars.

## The code

It's all in site/src. The rules are in `office`, `measures`, `average`, `reading`, `typical`, `verdict`, `report`, `promise` and `share`, and `year` has the arrivals. Any day's picture comes from running the office from January to that day, so it holds nothing of what happens later. `game` has the reader's state, and reports only the months that the bars have played. `playback` animates an office, and `app` lists the essay's parts in order.

The page uses Stet's look, icons, tabs, tooltips, floating panel, toasts and data table. It leaves these:
- Tooltips, on the bars. A bar can be two pixels wide, so one control over each chart finds the bar for a pointer, a finger or the keys.
- Tooltips, for a tap on the year's chart. They wait for a pointer to rest, and a press hides them, so a tapped month's tip is a floating panel.
- Zoomable. The charts fit themselves to the pile, and a drag on one has to scroll the essay.
- The data table's cards, for the table of kinds on a phone. They'd part the counts that are there to be compared, so `breakdown.css` keeps those in columns.
- Shortcuts. There are only a few commands, and each is a button in plain view.
