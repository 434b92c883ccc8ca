# Reviews

## 2027-01-08, of 0ccba5c

**No bug found.**

### What I tried

All of it was in Chromium or Stet's simulated browser.

- I wrote a separate office from README.md's rules, and read the page back against it in 40 years, spread over the four promises. That covered every cell of the desk's table for each of the 12 months, and the counts, waits and shares in the books. There a typical wait was plain only if it came out the same whether the open cases closed today or never. Everything agreed.
- I ran that office through all 59,049 years. The four challenges can be done in one (`?year=ooooneenoo`), and "worst headline of the three" and "fewer people are kept waiting" are true in every month of the slider.
- 20 odd addresses: bad escapes, repeated parameters, too many months, other parameters, odd fragments and `/index.html`.
- Undo, "Start over" and new orders while the bars were still growing, double presses, reloading, Back and Forward, and opening another link and coming back.
- A touch screen at 21 widths from 320 to 1366 pixels, dark mode and reduced motion.

### For the owner to decide

README.md gives each of these as a rule, but a reader could be caught out.

1. **An erased year is easy to lose.** At `?year=nnoo`, press "Start over", then "Oldest first", then Undo twice. The year is empty, and `nnoo` is gone. A reload straight after "Start over" loses it too. And a double click on Undo straight after "Start over" gives back `nno`, without its last month.
2. **Rounding lets some months off.** At `?year=onn`, May's headline falls from 3.2 to 2.8 days while the pile ages from 21 to 45. It's stamped "Headline level, pile older", and not misleading. At `?year=oooeoo`, August's falls from 69 to 67 while the pile ages from 29.7 to 30.4, and it's stamped "Headline down". The spec's "only when" allows both.
3. **A pile that starts from nothing isn't "older".** At `?year=n`, March is stamped just "Headline level", though it goes from nobody waiting to 12 people who have waited 13 days on average. The sentences under the stamp do say so.

### Blemishes

- On a touch tablet 810 pixels wide, at `?year=ooooeenneo&promise=14`, the books' last column is cut off until the table is scrolled sideways, so 78% reads "78". The table is too wide at 820 as well. The test that no table has to scroll doesn't use a touch screen.
- On a touch phone 320 pixels wide, the desk's table shows "Tangled" as "Tangl…".
- Neither a tap nor a long press on a dot of the year's chart shows its tip. The books have the same figures.
- The measure's label lies over bars. At `?year=nnnn`, "4 days" covers the tops of some of January's. On a phone at `?year=nnnnnnnnnn`, following March, "at least 137 days" crosses March's and April's.

## 2027-01-08, of c47e6e7

**No bug found.** This review looked where the one above didn't.

### What I tried

- I wrote another office from README.md's rules, and read the page back against it in 48 years of 1 to 10 orders, with the promise, the followed month and the slider chosen at random. That covered every word of "What it could say", the challenges' ticks, the figures and shares of all four offices, and what the six newest bars say when they're picked. Everything agreed.
- The story: its sentences against its charts, a link to one passage, and a reload partway through. "Go to your office" twice, from an address that already ends in `#office`.
- Hiding the tab for ten minutes while the bars were growing, two tabs at once, and copying the link mid-month and again after Undo.
- Picking bars by keyboard in six windows, Shift+Tab back through the four offices under their pinned slider, and whether a tap on a promise, an order, Undo or "Start over" moves the page. None did.
- "Start over" and Undo 90 times on a full year. From the 30th time to the 90th, the page's 9 MB grew by 16 KB.
- `stet release` passes, and the site that it writes opens in plain Chromium from a static server, with case 6's figures. The 59 tests that `stet test --js` can run pass as JavaScript.

I didn't see the page split into printed sheets, or try a screen reader or another browser.

### For the owner to decide

Both follow README.md's rules.

1. **A month of "Oldest first" can be stamped misleading for less than a day.** At `?year=neeoo`, July is a "Misleading improvement", as the headline "fell from 64 to 63 days" and the pile's age "rose from 30 to 31". The exact figures are 63.5 to 62.9, and 29.9 to 30.5. The spec's rule is met. But the review above has a month with a larger change in the pile's age, 29.7 to 30.4, that's let off. So near the line, the stamp depends on where the rounding falls.
2. **A link or a reload forgets the followed month.** At `?year=eeeeoooooo`, follow May and press "Copy a link to this year". The link has no month in it, and after a reload the desk follows April. So someone who shares a link to show May's table sends April's.

### Blemishes

- Choosing the month that "Follow applicants from" already shows doesn't count as picking it. With no orders given, choose February and press "Oldest first". The desk moves on to March. To stay with February, the reader has to choose another month first.
- At 400% zoom (320 by 256 pixels), the story opens with Dora Whitlock's box over about half of the bars, their months and the middle of the caption.
- The passage "Now look at who isn't in it" shows July's report, with a headline of 8 days and an age of 56, beside August's chart, with 5 and 86. Each is labeled and right, but the passage doesn't say that it has gone back a month.
