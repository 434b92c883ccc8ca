# The Wait They Report

This interactive essay shows why a published processing time differs from what applicants experience. One invented permit office has three honest waiting times:

- **The headline** is the average wait of the cases that closed in the last 30 days.
- **The age of open cases** is the average wait so far of those still in the pile.
- **The eventual wait** is the average for everyone who applied in one month.

You scroll through a story, and then run the office from a desk, choosing each month who goes first. Every application is a bar that grows until it's closed. You can highlight whom each measure leaves out, and promise an answer within so many days.

## Run it

The page is written in Stet, whose pages are experimental, and runs in the browser with no server. It has been tried only in Chromium, and never with a screen reader.

    stet run --watch    # serves it, and needs Node 22.15 or later
    stet test
    stet prove
    stet release        # writes the site to site/dist

While it's being served, open <http://127.0.0.1:8080/?year=oooonn#office>. That's the oldest first from March to June, and the newest first in July and August. The desk shows a headline of 5 days, 86 days for those still waiting and 35 days for April's applicants. It says "143 received = 113 closed + 30 still open", and August's report is stamped "Misleading improvement".

An address such as `/?year=oooonn&promise=60&follow=may#office` holds the reader's choices:

- `year` has a letter for each month from March: `o` for the oldest first, `n` for the newest and `e` for the easiest.
- `promise` is the promised days: 14, 60 or 90. It's left out for 30.
- `follow` is the month whose applicants are followed, by its full name in lower case. It's left out until one is picked.
- `#office` opens the page at the desk.

## What's proved and what's only tested

The three rules of [SPEC.md](SPEC.md) are proved of the figures that the page works out:

1. Applications received always equal those closed plus those still open.
2. Unfinished cases are never treated as having a known final wait.
3. An improvement is called misleading only when the headline falls while the waiting cases grow older on average.

It's also proved that the clerk follows the reader's orders, that the promise's counts add up, and that under one promise nobody who is in time or late changes sides.

The drawing, the controls, the address and reading the arrivals from their text are only tested. So is which figure goes in each row, notice, tip and chart. So are the words and printed numbers, apart from the few that a proved rule quotes. The large figures have their own wording, so even their "at least" and "between" are only tested.

## The rules in full

**A rule that names a file is proved there, and the others aren't proved.** Proofs about the office hold for any arrivals and orders, and those about the year or its reports for the invented arrivals and any orders. They trust Stet's compiler and runtime, and don't rule out a panic or a number too large for 64 bits. None relies on a check at run time.

"Never changes" means whatever orders come next. Taking back a month that had begun makes a different year.

### The office

- Every month has 30 days. The reader takes over on the first of March, and what's open at the end of December stays unknown.
- Those received are the very same applications as those closed and open, so nobody is lost or counted twice (`office.stet`).
- On any day, the office has received all of the year's earlier arrivals and no others. Each day is worked under its month's order (`year.stet`).
- The one clerk finishes a case after just its days of work, even if the order changes, and then takes the one that the order puts first. A tie goes to whichever came in first. The clerk never idles while anyone waits (`office.stet`).

### The waits

A month's waits and share are "too early to say" until it's over, and those of nobody are "no one to count". Each rule about a month also goes for each kind of its cases.

- The headline and the age of open cases each average just the cases named above (`measures.stet`).
- A month's eventual wait counts all of its applicants. It's "at least" while any of them is waiting, and a plain figure otherwise (`measures.stet`, `calendar.stet`).
- An average that's "at least" is rounded down, and the others go to the nearest day. Its words begin "at least", also in a tip on the year's chart (`reading.stet`, `series.stet`).
- A month's **typical wait** is the middle one among all of its applicants, or the shorter of the two in the middle. An open case counts for its days so far. It's a plain figure just when half or more have been answered within it, and "at least" otherwise (`typical.stet`).
- A plain eventual or typical wait never changes, and an "at least" never turns out too high (`eventual_foresight.stet`, `typical_foresight.stet`).
- The typical wait appears only in the desk's table, and for each month that "What it could say" names. The promise doesn't affect it.
- The months chosen for that notice include the earliest past one whose applicants are still waiting (`notice.stet`).

### The monthly reports

- Each month that's run has one report, which starts from the pile that the month before ended with. Its counts are the office's own at the month's end, and it compares the office's own figures at the start and the end (`report.stet`).
- A month is called misleading just when its figures, in whole days, show the headline falling and the pile growing older. The exact averages have then done both too, so rounding can let a month off but never accuses one (`verdict.stet`).
- Each other verdict is true of those whole days. If there are two headlines to compare and the pile shows as older, the verdict says so. An empty pile has no age, so a month that begins or ends with one is never called misleading, nor its pile older (`verdict.stet`).
- "How this page counts" says that a change too small to show in whole days isn't counted.
- The pile's size doesn't change a verdict, but ends each report, as in "The pile grew from 24 to 27 cases." Those are the open cases at the month's start and end, and a pile of one is "1 case".
- That sentence says "grew" just when the pile grew, and is left out just when both counts are zero (`commentary.stet`).

### The promise

The promise is 14, 30, 60 or 90 days, and starts at 30. It changes how waits are judged, and never what the clerk does.

- An application is **in time** if it closed after no more than the promised days. It's **late** if it closed after more, or is still open at the promised age or older, since it can't close before tomorrow. Any other is **can't tell yet**. Every bar and count goes by this, including the count of those already late (`promise.stet`).
- Those three add up to those who applied, and the three kinds of case add up to All (`promise.stet`).
- **The reported share** is the percentage in time among the cases that the headline counts, and **a month's share** is that among all of its applicants. Percentages are rounded down, but the top of a range up (`share.stet`).
- While any applicant is "can't tell yet", a month's share is a range, whose words begin "between". It runs from none of those making it to all of them. Otherwise it's one figure, even if late cases are still open. It's never a plain 100% while anyone is late or could be (`share.stet`).
- Under one promise, no bar that's in time or late changes sides. A month's range only narrows, its final share lies within it, and a single figure never changes (`promise_foresight.stet`).

### The desk

- Running a month adds its order, and "Same to year's end" repeats the last through December. "Start over" erases every order, and Undo straight after it gives back exactly that year. Any other Undo drops just the last order (`tenure.stet`).
- Running a month or reloading forgets the erased year. Changing the measure, the promise or the followed month doesn't.
- The desk and the four offices follow the month that's picked. Until one is, the offices follow April, and the desk the latest full month up to April.
- The desk's figures and table keep up with the bars. The books and the notices move on at each month's end.
- A button that's unavailable does nothing, but keeps the focus and can be reached by Tab. So a press never moves the focus or the page.

### The address

- The address and the copied link keep the year, the promise and the picked month, so they can be reloaded or shared. Undo and "Start over" change only the year, and Back undoes none of the three.
- A choice keeps the rest of the address, and picking a month doesn't move the page.
- A `promise` or `follow` with any value but [those above](#run-it) is dropped, and counts as left out. A `year` is read as far as it makes sense. If a parameter is repeated, the first counts.
- Opening a link with `follow` counts as picking that month, even if the year hasn't reached it. The desk still opens on the headline.
- A link can be copied once a month has been run. It opens at the desk, and has no other parameters.

### The tables

- The desk's table splits the followed month into Simple, Routine, Tangled and All, and each row goes by its own people. Until the month is over, it counts those who have applied so far.
- The books give the reported share as it was at each month's end, and the month's own as it's known today, both under the present promise.
- From 320 pixels up, with a finger or a mouse, both tables show every word and figure whole, and neither scrolls sideways. The books are cards on a phone, and have smaller text on a narrow tablet.

### The charts

- Each application has just one bar, in the order that they came in. The open bars are those of the people still waiting, and the rest are those of closed cases. Each is as tall as its wait so far (`bars.stet`).
- A pointer, a tap or the arrow keys show whose a bar is. A chart leaves Up and Down to the browser, so that they scroll, and any key that's pressed with Alt, Ctrl or Meta.
- The story's chart highlights with a wash behind the bars. The desk's has a strip under them, yellow for the chosen group and gray for the other.
- Only the desk's chart shows the promise. It's always tall enough for the promise's line, and its late bars are striped.
- No line's label hides a bar, the scale's numbers or another label. Labels are in a margin, where the measure's gives way to the promise's. In a window under 640 pixels wide, the promise's is in the key below the chart, and the measure's is left off.
- Dots on the year's chart can cover each other, so each one's tip gives the month and all three figures, named and worded as in the books.
- A mouse gets that tip from a dot. A finger or a pen gets it, wholly inside the window, by a tap anywhere in a reported month's column. A drag scrolls the essay, and picks no month.
- A tapped tip goes at the next tap elsewhere, when its month is undone, when the chart is scrolled out of sight, or when a mouse comes over the chart.

## Known limits

- Choosing the month that "Follow applicants from" already shows doesn't count as picking it.
- The dots on the year's chart can't be reached by keyboard. The books have the same figures.
- At 400% zoom, the story's opening box covers about half of the bars.
- The page is served from the top of a site. For a folder, set `base` in `site.Config`.

## The code

It's all in site/src, where `app` lists the essay's parts in order.

- The rules are in `office`, `tenure`, `measures`, `average`, `reading`, `typical`, `verdict`, `report`, `promise` and `share`. The three `_foresight` files have their common argument in `foresight`.
- `year` has the arrivals, and runs the office from January for each day's picture, so that holds nothing of what happens later. The story's sentences were written for these arrivals, so reread `passages` if you change them.
- `game` has the reader's choices, and reports only the months that the bars have played. `address` reads and writes the address, and `playback` animates an office.
- `model.tests` is a second office, which shares only the text of the arrivals with the real one, and has to stay that separate. `audit.tests` compares the rules' answers with it, and `page_audit.tests` the page itself. Page tests start with `open_page`, from `helpers.tests`.

The page uses Stet's look, icons, tabs, tooltips, floating panel, toasts and data table, with these exceptions:

- The bars have no tooltips. One can be two pixels wide, so a control over each chart finds it.
- A tapped month's tip is a floating panel, since a press hides a tooltip.
- The charts aren't zoomable. They fit themselves to the pile, and a drag has to scroll the essay.
- The desk's table has no cards, which would part the counts that are there to be compared.
- The tables draw their own headings, since the data table's can't take a class.
- There are no shortcuts, as each of the few commands is a button in plain view.
