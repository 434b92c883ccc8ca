# The Wait They Report

An interactive essay on why a published processing time differs from what applicants experience. One invented permit office has three honest waiting times: the average for the cases that it closed in the last 30 days (the headline), the age of those still open, and the eventual wait of one month's applicants.

Scroll through the story, and then run the office through the same surge, taking the oldest, the newest or the easiest first each month. Every application is a bar that grows until it's closed. Choose a measure to highlight whom it leaves out. Point at a bar, tap it or use the arrow keys to see whose it is. Your year is kept in the address, so it can be reloaded or shared.

It's written in Stet, and runs in the browser with no server. Stet's pages are experimental, and this one has been tried only in Chromium.

    stet run --watch    # serves it, and needs Node 22.15 or later
    stet test
    stet prove
    stet release        # writes the site to site/dist

## The rules that it keeps

The proofs cover any arrivals and any orders, and not just the invented year. They say nothing of numbers too large for 64 bits.

**Applications received always equal those closed plus those still open.**
- Proved of every office, where they're also the very same applications (`office.stet`). Proved too of the counts in each monthly report, and of the number of bars and of open bars.

**Unfinished cases are never treated as having a known final wait.**
- Proved: the headline averages only closed cases, and a bar is marked finished only if its case has closed.
- Proved: once a month is over, its eventual wait counts all of its applicants. It's "at least" while any of them is waiting, and known otherwise (`measures.stet`).
- Proved: whatever the office does next, a known wait never changes and an "at least" is never undercut (`foresight.stet`).
- Which days belong to which month is only tested, and so is rounding an "at least" down for the page.

**An improvement is called misleading only when the headline falls while the waiting cases grow older on average.**
- Proved of the exact averages in every report. It's also proved that the verdict is given whenever the figures, rounded to whole days, show both changes (`verdict.stet`).
- That a report compares the right two month ends is only tested.

All that the page draws and says is only tested: the figures, the highlighting, the charts' heights, the table, the notices, the animation and the links. The page tests' figures came from a separate model of the office, which isn't kept here. The story's figures are computed, but its sentences were written for this year's arrivals, so reread `passages.stet` if you change `year.stet`.

## Where the brief was silent

- There's one clerk, who finishes a case before taking another. A tie goes to whichever came in first. Every month has 30 days.
- The reader takes over on the first of March. The year stops at the end of December, and what's open then stays unknown.
- A change too small to show in whole days isn't called misleading. Nor is a month that begins or ends with nobody waiting, since an empty pile has no age.
- A month's eventual wait is "too early to say" until that month is over, as a latecomer could still lower it.

## The code

It's all in site/src. The rules are in `office`, `measures`, `average`, `verdict` and `report`, and `year` has the arrivals. Any day's picture comes from running the office from January to that day, so it holds nothing of what happens later. `game` has the reader's state, `playback` animates an office, and `app` lists the essay's parts in order.

The page uses Stet's look, icons, tabs, tooltips, toasts and data table. It leaves these:
- Tooltips, on the bars. A bar can be two pixels wide, so one control over each chart finds the bar for a pointer, a finger or the keys.
- Zoomable. The charts fit themselves to the pile, and a drag on one has to scroll the essay.
- Shortcuts. There are only a few commands, and each is a button in plain view.
