# Reviews

Each is as it was written. Both bugs have since been fixed, and the owner has settled the questions: the first review's 1, 5 and 6 led to changes, and so did its 2 for a span that passes an end of the existing line. The rest stay as the page has them. README.md has today's rules.

## 2027-01-09, at f0671f7

One bug was found, in a narrow case. The three rules in SPEC.md held in all that was tried.

### What was tried

All of it was on the built page, in Chromium.

- 500 random sites and branching lines, with random limits, refusals and leads, against a separate model of the README's rules. The pulls, the 2,290 anchors, the warnings for unguyed poles and the permission lists all agreed. 50 of the jobs were saved, opened in a fresh browser and reloaded, and gave the same three lists.
- 960 random clicks, drags and keys, some in the middle of a drag, and then Undo to the start, Redo to the end and a reload.
- A lead that's typed but not entered, followed by a click, a touch, a split, a removal, a download, another file or another tab. It never went to the wrong pole.
- Files with a byte order mark, negative coordinates, odd names and numbers, owners that look like formulas, and a file cut short.
- A site near the limits with up to 380 poles, which opened in under 3 s, storage that's full, and printing to PDF.

### Bug: a span through the end of the existing line gets no warning

**Input.** Open this file. The existing line ends at (300, 400), and span P1–P2 runs straight through that point.

```json
{"type": "FeatureCollection", "features": [
  {"type": "Feature", "properties": {"kind": "parcel", "number": "1", "owner": "Ames"},
   "geometry": {"type": "Polygon", "coordinates": [[[0, 0], [1000, 0], [1000, 1000], [0, 1000], [0, 0]]]}},
  {"type": "Feature", "properties": {"kind": "existing line"},
   "geometry": {"type": "LineString", "coordinates": [[300, 0], [300, 400]]}},
  {"type": "Feature", "properties": {"kind": "tap"},
   "geometry": {"type": "Point", "coordinates": [300, 300]}},
  {"type": "Feature", "properties": {"kind": "pole", "name": "P1", "fed_from": "Tap"},
   "geometry": {"type": "Point", "coordinates": [400, 400]}},
  {"type": "Feature", "properties": {"kind": "pole", "name": "P2", "fed_from": "P1"},
   "geometry": {"type": "Point", "coordinates": [200, 400]}}
]}
```

**Right answer.** "Span P1–P2 runs into other wires." README.md gives a warning to a span that "meets other wires", and excuses only the tap's own spans. With both poles at 399 north, the page does give it.

**What it did.** "No warnings. Ready to stake." It also leads there: with P2 at (200, 380), which has the warning, (200, 400) has a green dot, and "Move to the nearest clear spot" picks it. A span that misses the end by 1, 3 or 5 ft has no warning either, though two new spans that close would.

### For the owner to decide

Each of these was seen, and may be deliberate. In 2 to 6, the site is the one above but for what's said, the existing line runs on to (300, 1000) unless another end is given, only the poles that are named are there, and the page says "No warnings. Ready to stake."

1. **Opening one job changes the limits of all the others, with no notice.** Set site A to three phases, open a single-phase job B, and go back to A. It's now single-phase too: in the trial its phase wire fell from 2,313 to 771 ft, and it was still ready to stake. "Save job" then writes B's limits into A's file. Should each site keep its own?
2. **The tap's span can cross the existing line, or lie along it.** With the tap at (302, 300) and P1 at (294, 540), it crosses 60 ft from the tap. With the existing line ending at (300, 400) and P1 at (300, 500), it lies on that line for 100 ft. Should it be excused only near the tap?
3. **A tap at the end of the existing line is treated as if the line ran through it.** With that line ending at the tap and P1 at (500, 300), the tap is a square corner, but it's guyed for the new span alone: 1,800 lb, due west. Should such a file get a warning?
4. **A guy can pass over any amount of unmapped land.** With a gap between parcels from 502 to 558 east, and P1 at (500, 300) with a lead of 60, 56 ft of the guy is over land whose owner isn't listed. A span is warned of beyond 5 ft.
5. **The wire from the last pole to the meter needs no permission.** With Ames's land ending at 505 east, a refused strip from there to 530, and Cole's land beyond, put Cole's meter at (540, 500), P1 at (470, 300) and P2 at (497, 500). The farm is reached across the refused strip, and only Ames is listed.
6. **A file in meters opens as feet,** even if its `crs` says so, as EPSG:26915 does. A span of 240 m, which is 787 ft, passes the limit of 250 ft.
7. **Opening a file replaces the work under that name without a word.** The county's file and the saved job can share a name, so picking the wrong one leaves just the tap. Undo brings the line back, but after a reload it's gone.

## 2027-01-09, second review, at e528399

One more bug was found, which needs the browser's storage to be full. The code hasn't changed since the review above, so its bug and its questions are still open.

### What was tried

All of it was on the built page, in Chromium, and all held but for what's listed below.

- The materials of 70 random branching lines, against a separate count. 303 of their green dots, each by opening the job with the pole moved there: none gave that pole a warning, or another pole a new kind.
- Work saved by three earlier builds (87a558f, aa3d4f1 and df6f0ae), and a job file from the last. A damaged save, and a tab that was frozen or left with Back while another saved.
- Where a click lands, on plans from 120 by 110 to 5,280 ft square and on mile-long strips, at four zooms and three window sizes. Double clicks on a refusal and on "Move to the nearest clear spot", a pinch in the middle of a drag, and keys while the help or the site menu has the focus.
- Selecting, nudging, dragging and zooming on sites of nearly 10,000 points, where no step took over a second. A file of 48 MB opened in under 9 s, and a reload with 43 large sites saved took 8 s.
- Odd text in owners and file names, odd limits in a file and in the fields, and a printout with long names and 46 poles.

### Bug: once the notice of a failed save is dismissed, later work is lost without a word

**Input.**

1. Open a large site under one name after another, until the page says "Your changes couldn't be saved on this device." With 20 parcels of 496 points each, in seven-digit coordinates, that's the 31st. (To get the notice at once, open a job whose `crs` holds 6 MB of text.)
2. Click "Dismiss".
3. Go to Quarry Lane, select P2, and click "Move to the nearest clear spot". A minute later, set the longest span to 300 ft, tick Dunmore as refusing, and open a small job.
4. Reload.

**Right answer.** Each change in step 3 is saved, or the page says that it isn't. README.md says "the page says so if a save fails". The one notice came as a big file was opened, so she has no reason to think that it covers later work on other sites.

**What it did.** It showed nothing in step 3, or before the reload, and said that Quarry Lane was ready to stake. After the reload, P2 was back at (556, 236) with its warning, the span limit was 250 ft, the refusal was gone, and so was the small job. Nothing said so then either.

### For the owner to decide

Each of these was seen, and may be deliberate. In 2 and 3, the site is one parcel of 1,000 ft square, the existing line runs north along 300 east, the tap is at (300, 300) and P1 is at (500, 300).

1. **Just looking at another site in a second tab ends Undo in the first.** Choose "Remove all new poles" on Quarry Lane, and then pick Mill Creek in another tab. The first tab jumps to Mill Creek too, Undo is off, and the line is gone for good. README.md says that a change in another tab ends Undo, but clearing doesn't ask first because Undo brings it back. Should choosing a site count as a change?
2. **An anchor can be staked on a farm's meter, and the line can all but touch a building.** With the meter at (530, 300), P1's anchor is at that very spot. With a barn from (380, 301) to (540, 360), P1, its anchor and 120 ft of its span are 1 ft from the wall. Both are "Ready to stake". Should meters and buildings have a setback, as roads do?
3. **A tap that's close to a road keeps the job from ever being ready.** With a 24 ft road along 315 east, the page says "Tap stands in or too near Elm Road." The tap is an existing pole that can't be moved, so no change in the page clears that. A tap in a gap between parcels has a lasting warning too. Should these be notes?
4. **A limit that's out of range isn't told its range.** Enter 12000 as the tension, or 40 as the longest span, and the page says only "This isn't valid." The ranges aren't on the page or in its help, though the Guy lead field gives its own, and a rejected file's message gives a limit's.
