# Reviews

## 2027-01-08, of 0ccba5c

**No bug found.**

### What I tried

All of it was in Chromium or Stet's simulated browser.

- I wrote a separate office from README.md's rules, and read the page back against it in 40 years, spread over the four promises. That covered every cell of the desk's table for each of the 12 months, and the counts, waits and shares in the books. There a typical wait was plain only if it came out the same whether the open cases closed today or never. Everything agreed.
- I ran that office through all 59,049 years. The four challenges can be done in one (`?year=ooooneenoo`), and "worst headline of the three" and "fewer people are kept waiting" are true in every month of the slider.
- 20 odd addresses: bad escapes, repeated parameters, too many months, other parameters, odd fragments and `/index.html`.
- Undo, "Start over" and new orders while the bars were still growing, double presses, reloading, Back and Forward, and opening another link and coming back.
- A touch screen at 21 widths from 320 to 1366 pixels, dark mode and reduced motion.

### For the owner to decide

README.md gives each of these as a rule, but a reader could be caught out.

1. **An erased year is easy to lose.** At `?year=nnoo`, press "Start over", then "Oldest first", then Undo twice. The year is empty, and `nnoo` is gone. A reload straight after "Start over" loses it too. And a double click on Undo straight after "Start over" gives back `nno`, without its last month.
2. **Rounding lets some months off.** At `?year=onn`, May's headline falls from 3.2 to 2.8 days while the pile ages from 21 to 45. It's stamped "Headline level, pile older", and not misleading. At `?year=oooeoo`, August's falls from 69 to 67 while the pile ages from 29.7 to 30.4, and it's stamped "Headline down". The spec's "only when" allows both.
3. **A pile that starts from nothing isn't "older".** At `?year=n`, March is stamped just "Headline level", though it goes from nobody waiting to 12 people who have waited 13 days on average. The sentences under the stamp do say so.

### Blemishes

- On a touch tablet 810 pixels wide, at `?year=ooooeenneo&promise=14`, the books' last column is cut off until the table is scrolled sideways, so 78% reads "78". The table is too wide at 820 as well. The test that no table has to scroll doesn't use a touch screen.
- On a touch phone 320 pixels wide, the desk's table shows "Tangled" as "Tangl…".
- Neither a tap nor a long press on a dot of the year's chart shows its tip. The books have the same figures.
- The measure's label lies over bars. At `?year=nnnn`, "4 days" covers the tops of some of January's. On a phone at `?year=nnnnnnnnnn`, following March, "at least 137 days" crosses March's and April's.
