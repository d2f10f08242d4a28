# Power Pole Staking

This page helps a utility technician lay out a short power line to a new farm. As she moves a pole, it works out the pull at each one, the guy wires that brace them and whose land their anchors stand on. It gives her a staking list, a permission list and a count of materials.

It takes the ground as flat, and leaves out wind, ice, sag and soil, so it gives a sketch and not an engineer's design. It has no server, is written in Stet, whose pages are experimental, and has only been tried in Chromium.

## A first job

Run this in the project's folder, with Node 22.15 or later, and open http://127.0.0.1:8080.

    stet run

1. The page opens on Quarry Lane, a made-up site. Its example runs from the tap, which is a pole of the existing line, through six new poles to Hollis farm. There's one warning beside the map:

   > P2 needs a guy for 1,152 lb, but Quarry Lane is in the way.

2. Click "Show P2". Green dots show where that pole could stand. You could drag it to one, but for now click "Move to the nearest clear spot". The panel lists what the move changed, and the warning is gone:

   > P2 1,152 → 1,059 lb, now two guys on County Roads land
   >
   > No warnings. Ready to stake.

3. Below the map, the **staking list** tells the crew where each pole and anchor goes. P2 is now at 550 east and 240 north, with these anchors:

   > 15 ft at 110° (564 east, 235 north), on County Roads land
   >
   > 15 ft at 208° (543 east, 227 north), on County Roads land

4. The **permission list** names five owners to ask: County Roads, Dunmore, Hollis, Lindqvist and State Highways.
5. The **materials** include 6 poles, 1,298 ft of phase wire, 6 anchors and 276 ft of guy cable.
6. Click "CSV" above a list to download it, or print the page to get the map and all three.

To plan a real line, click "Open job" and pick a [job file](#job-files).

## What's proved

`stet prove` proves these for any line, site and limits, and for every spot along a wire. They're about what's worked out once a site has been read. It isn't proved that the work always finishes without an error.

**Guys** (`promises/guys.stet` and `guys/search.stet`)

- Every pole whose pull is over the limit has a guy, or a warning that it needs one. No other pole has either. No guy's load is over its rating, and what a pole's guys leave of its pull is within the bare pole's limit.
- No lead is tried but those that [the rules](#guys-and-leads) give. One guy at the set lead, or else the usual one, is used wherever it fits. A pole goes without only if no guy or pair fits at any of its leads.
- Wherever an anchor is put, it and its guy keep clear of roads, driveways, creeks, ponds, buildings, refused land, wires and poles, by the rules' distances.

The sums behind the first two are only tested: a pole's pull, a guy's load and hold, and where a lead puts an anchor.

**Permission** (`promises/permission.stet`)

- A parcel is on the permission list exactly once if a pole or an anchor stands on it, or any part of a span, a guy or a service wire passes over it. A boundary counts.
- Its row has its number, its owner and at least one reason, so long as no two parcels share a number. That's checked as a file is opened, and tested for the made-up sites.

**A line that's "Ready to stake"** (`promises/ready.stet`)

- No overloaded pole lacks a guy, and no two poles' guys come within 5 ft.
- No pole is in a pond or a building, or within 3 ft of a road, a driveway or a creek.
- Every pole and anchor stands on a parcel that's on the permission list. For a point exactly on the line between two of a parcel's corners, that's only tested.
- No span is over the limit, or passes over a building or refused land. Two new spans come within 5 ft only if they share a pole.
- Every span keeps off [the existing line](#the-existing-line), as that rule says.
- Every farm has a pole within 45 ft, and no service wire passes over refused land.

**The lists** (`panel/notices.stet` and `sheet/staking_list.stet`)

- The list beside the map has every pole's warnings, and as many rows as its heading says.
- The staking list has a row for each pole, with its position, its pull, a last note for any lead that's set, and an entry for each anchor and warning. What an entry says is only tested.

**The line** (`promises/spacing.stet` and `line.stet`)

- Every pole leads back to the tap, with no loop, and no two are closer than 50 ft.
- Moving, adding or removing a pole, or splitting a span, changes only the spans at that pole, and no pole's lead. Setting a lead changes nothing else in the line.

**The sites** (`project.stet` and `project_saving.stet`)

- Changing a site's line, refusals or limits, going back to its example, opening it or removing it leaves every other site as it was.
- A site has the limits that were entered for it, or that it took as it was opened. Changing its line or going back to its example leaves them.
- The work's saved form loses nothing. Storing it as text is only tested.

## What's only tested

`stet test` runs the tests, which need Chromium. All that isn't listed above is only tested:

- Pulls, anchors, the order of leads, what a warning names, unmapped land, pole types, green dots and materials are compared with second methods or cases worked by hand.
- So is that nothing is found to touch when it doesn't, which would list a parcel, give a warning or refuse a guy needlessly.
- Files are read, rejected and saved by the rules below, even when they're damaged at random.
- The page is read back, on screen, on paper and in each download. That covers each control, what a move changed, Undo, saving, two tabs and both of the examples here.

Typed figures, files and saved work are also checked as the page runs.

## The rules

### Poles and spans

- A line begins at its site's tap, and keeps to its plan. Poles stand on whole feet, at least 50 ft apart. Spans are shown rounded up.
- Positions are in the file's coordinates, or from the southwest corner of a made-up site.
- Each span pulls with the tension of all its wires, and a pole's pull is the vector sum of its spans'. It's judged as it's shown, rounded to the pound.
- A span gets a warning if it's too long, is over a building or refused land, or meets other wires. A pole gets one in a road, water or a building.
- The tap's type is Tap. Any other pole is an End if it has one span, and a Branch if it has three or more. With two, it goes by the turn, to the nearest degree: Straight up to 2°, Angle up to 30°, and Corner beyond that.

### Guys and leads

- A pole that's pulled past the limit gets a guy, attached 30 ft up. Its lead is the distance from the pole to the anchor, which is usually 30 ft, straight behind the pull. If that's blocked or overloaded, leads of 15, 20 … 45 ft are tried, and then a pair that's splayed 20°, 35° or 50° each way. What they leave of the pull has to be within the bare pole's limit.
- "Guy lead", in a pole's panel, takes a whole number from 10 to 60 ft, and blank lets the page choose. Anything else changes nothing. A set lead is the only one that's tried, as one guy and then as a pair.
- A set lead stays with its pole when that's moved or renumbered, and a new pole has none. The pole's notes end with "Lead set to 40 ft.", even if it has no guy.
- Anchors stand on whole feet, so a lead of 40 may be listed as 39 or 41 ft. An anchor's rounded distance and bearing are always followed by its exact place.
- Anchors keep more than 3 ft from roads, driveways, creeks and refused parcels, and stay out of ponds and buildings. A guy can't pass over any of those. Other property lines have no setback. Nor do meters and buildings, for an anchor, a pole or a span.
- Seen from above, every part of a guy keeps more than 5 ft from every span that isn't on its own pole. So a move can change the guys of a pole that isn't a neighbor. With a lead of over 45 ft, it keeps as far from every other pole too.
- If no guy fits, the pole's warning names what stopped the usual one, or the single guy at the set lead. The first of these is blamed: the plan's edge, something on the ground, a refusal, the existing line, a span or a neighboring pole, or an overload. Spans go by the number of the pole that they feed, and a neighbor by the span that joins it.
- Where two poles' guys come within 5 ft, both stay. Each pole gets one warning, which names the lowest-numbered pole whose guy it meets.

### The existing line

- It adds no pull at the tap, since it either runs straight through, or ends there and is taken as already guyed. Only the tap's guys may come within 5 ft of it.
- A span that isn't on the tap "runs into other wires" if any part of it is within 5 ft of the existing line. A span on the tap does if its far pole is that close, or if it comes that close to an end of the existing line that's 50 ft or more from the tap. Otherwise it may cross that line, since a tap can be up to 2 ft off it.

### Land and farms

- Permission is needed for each parcel under a pole, an anchor, a span, a guy or a service wire. A boundary belongs to both sides, and a road's right-of-way is a parcel. An owner with two parcels has two rows.
- Tick an owner who refuses, and the guys keep off that parcel. The refusal doesn't cover that owner's other land.
- A farm is reached when a pole stands in its ring, within 45 ft of its meter, and has a warning until then. The nearest such pole, or the lowest-numbered of several, has its transformer.
- A service wire, drawn as a thin line, runs straight from that pole to the meter. Each parcel under it is needed for "Service to Cole farm", or "Services to A, B" in the file's order, after its other reasons. If any is refused, the pole gets a warning for that farm, after its others, which names the first such parcel's owner. The wire has no other warning, and changes no pull, guy or material.
- Ground that's in no parcel is hatched, and is "unmapped" wherever an owner would be named. Guys are chosen without regard to it, and may pass over it. A pole gets one warning if it stands there, one if any of its anchors does, and one if more than 5 ft of its span, in all, passes over it.

### Materials

A circuit has one wire for each phase, and a neutral.

| Item | How it's counted |
|-|-|
| Poles | Every pole but the tap is counted. |
| Phase and neutral wire | Each wire takes the sum of the rounded spans, plus 5%, rounded up to a foot. |
| Pin insulators | Each wire takes one at a Straight or an Angle pole. |
| Dead-ends | Each wire takes one for each new span at every other pole, including the tap. |
| Anchors | Each guy takes one. |
| Guy cable | Each guy takes its slanting length, rounded up, plus 6 ft for its ends. |
| Transformers | Each farm that's reached takes one. |

### Changing the line

- Drag a pole, or select it and use the arrow keys. The panel lists what the move changed, at any pole.
- On a green dot the pole would cause no warning. It would give no other pole a new kind, or a warning for another farm's service, and its neighbors' anchors would keep off unmapped land.
- Choose "Add poles" and click the ground to extend the line. Click a pole first to branch from it, or click a span to split it.
- Zoom in, and pan by dragging the ground, or with the arrow keys while no pole is selected. A pole that's selected or moved out of sight is brought into view. A zoomed map prints the part that's shown. A parcel's label shrinks or turns to stay within its outline, and grows with the zoom.
- Under More, "Remove all new poles" leaves the tap's lead, the refusals and the limits.
- "Go back to the example" puts back a made-up site's first line, and clears all of that site's leads and refusals. It leaves the limits.
- Neither asks first, since Undo brings the work back. Setting a lead, and opening or removing a site, are each one step of it too. It goes back up to 1,000 steps, as far as the last reload or the last change in another tab.

### Sites and saved work

- Each site keeps its own five limits, which are entered under the map. A made-up site starts with the defaults. A typed limit that's out of range changes nothing, and a printout gives those that are in use.
- An opened site joins the menu under its file's name, without the ending, and replaces any that was opened under that name. If a made-up site has the name too, the menu adds "(opened)". An opened site has no example, and "Remove this site" is under More. The two made-up sites always stay.
- The work is saved in the browser, which has room for some twenty of the largest sites. A save that has one set of limits for all sites opens with that set on each.
- While the latest change is unsaved, a red bar says "Not saved on this device. Use Save job to keep this work." It has its own row under the top bar, and holds the top of the window as the page scrolls. It can't be dismissed, doesn't print, and goes once a save succeeds, which keeps all the changes so far. Until then that tab doesn't follow another's changes, and its save replaces them.
- Saved work is checked as it's loaded. If it breaks the line's rules or the range of a limit or a lead, or has an opened site that wouldn't open now for any reason but its `crs`, the page says so and starts from the example. At the next change, the old text is set aside under the storage key `project.unread`.

## Job files

"Open job" reads a GeoJSON FeatureCollection in UTF-8, whose coordinates are feet east and north, as in a state plane export. "Save job" downloads the site that's shown as one, with its line, refusals and limits. Each feature has a `kind` property, and these kinds make up the site:

| `kind` | Geometry | Properties |
|-|-|-|
| `parcel` | Polygon | `number` (text or a number), `owner`, and optionally `refused` (true or false) |
| `road`, `driveway`, `creek` | LineString | `name`, `width` (2 to 100 ft, rounded up to an even number) |
| `building`, `pond` | Polygon | `name` |
| `farm` | Point, at the meter | `name` |
| `existing line` | LineString of two points | |
| `tap` | Point | Optionally `lead` |

- Other properties and heights are ignored. A null counts as missing, and the spaces round a text are dropped. A Multi geometry with one part counts as that part.
- Coordinates round to the nearest foot, halves upward, before anything is measured.
- A ring ends by repeating its first point, and the repeat isn't counted. It may run either way round, bend inward, and have doubled corners or corners in line.
- Overlapping parcels both count. Names may repeat, and a name is given just once among a point's owners, or among the ways under a span. Where order matters, it's the file's.
- The plan is the smallest rectangle that holds the site's features, going by the center lines of ways.

A saved job has these kinds too. They don't count toward the plan, or toward the limits on features and points.

| `kind` | Geometry | Properties | On opening |
|-|-|-|-|
| `pole` | Point | `name`, `fed_from`, and optionally `lead` | The poles are "P1", "P2" and so on, in that order. Each is fed from "Tap" or an earlier pole. |
| `span` | LineString | `name`, `feet` | It's skipped, and worked out afresh. |
| `anchor` | Point | `pole` | It's skipped, and worked out afresh. |

A `lead` is saved only where one is set. It has to be a number that "Guy lead" would take, such as 40 or 40.0, and not text.

Beside `features`, a saved job has `limits`, which needs all five of these, and sets them for that site alone. A file with no `limits` takes those that are on screen as it's opened.

| Limit | Value |
|-|-|
| `longest_span` | A whole number from 50 to 2,000 ft |
| `wire_tension` | A whole number from 10 to 10,000 lb |
| `circuit` | "single_phase", "two_phase" or "three_phase" |
| `pole_limit`, `guy_rating` | A whole number from 100 to 50,000 lb |

A saved job has the same `crs` as the file that was opened, so that map software puts it in the right place. The page reads that only to reject a file in meters, and knows just EPSG 3857, 6330–6348, 26901–26923 and 32601–32660. The name has to be written as "EPSG:26915" or "urn:ogc:def:crs:EPSG::26915", and be the `name` among the `crs`'s `properties`, or the whole `crs`. **Any other file is taken as feet,** even if it's in meters. So is a site that's already saved in the browser, whatever its `crs`, though a job that's saved from one in meters won't open.

This example opens, and is ready to stake:

```json
{
  "type": "FeatureCollection",
  "limits": {"longest_span": 300, "wire_tension": 900, "circuit": "single_phase", "pole_limit": 500, "guy_rating": 4000},
  "features": [
    {"type": "Feature", "properties": {"kind": "parcel", "number": "3-01", "owner": "Ames", "refused": false},
     "geometry": {"type": "Polygon", "coordinates": [[[5000, 2000], [5500, 2000], [5500, 2300], [5000, 2300], [5000, 2000]]]}},
    {"type": "Feature", "properties": {"kind": "parcel", "number": "3-02", "owner": "Bell", "refused": true},
     "geometry": {"type": "Polygon", "coordinates": [[[5500, 2000], [5600, 2000], [5600, 2300], [5500, 2300], [5500, 2000]]]}},
    {"type": "Feature", "properties": {"kind": "road", "name": "Elm Road", "width": 24},
     "geometry": {"type": "LineString", "coordinates": [[5130, 2000], [5130, 2300]]}},
    {"type": "Feature", "properties": {"kind": "farm", "name": "Ames farm"},
     "geometry": {"type": "Point", "coordinates": [5400, 2180]}},
    {"type": "Feature", "properties": {"kind": "existing line"},
     "geometry": {"type": "LineString", "coordinates": [[5100, 2000], [5100, 2300]]}},
    {"type": "Feature", "properties": {"kind": "tap"},
     "geometry": {"type": "Point", "coordinates": [5100, 2150]}},
    {"type": "Feature", "properties": {"kind": "pole", "name": "P1", "fed_from": "Tap"},
     "geometry": {"type": "Point", "coordinates": [5380, 2150]}},
    {"type": "Feature", "properties": {"kind": "span", "name": "Tap–P1", "feet": 280},
     "geometry": {"type": "LineString", "coordinates": [[5100, 2150], [5380, 2150]]}},
    {"type": "Feature", "properties": {"kind": "anchor", "pole": "Tap"},
     "geometry": {"type": "Point", "coordinates": [5070, 2150]}},
    {"type": "Feature", "properties": {"kind": "anchor", "pole": "P1"},
     "geometry": {"type": "Point", "coordinates": [5410, 2150]}}
  ]
}
```

**A file opens whole, or changes nothing.** The message stays until it's dismissed. It gives the first faulty feature's place in the file, counting from 1, and any name or number. The site's features are checked before the poles. A file is rejected for:

- a `crs` that's one of those in meters. This is checked first, and the message gives the code;
- an unknown kind, a wrong geometry, or a missing, blank or invalid property;
- an outline that has a hole or, once rounded, has no area or meets itself;
- a parcel number that's used twice;
- anything but one existing line, and one tap within 2 ft of it;
- a plan that isn't 100 to 5,280 ft each way. If it's too small, the message says that coordinates must be feet, not degrees;
- over 500 of the site's features, 500 points in one, or 10,000 points in all;
- a pole that's out of order, isn't fed from an earlier one, is off the plan or is within 50 ft of another;
- a limit that's missing or out of range;
- a size of over 50 MB, which could use up the page's memory.

## The code

The code is in `site/src`, and `stet run --watch` rebuilds the page as you edit it. The claims' spec functions and the tests' second methods repeat the rules on purpose, so keep them apart from the code that they check.

| Files | What they hold |
|-|-|
| `geometry`, `plan`, `region`, `site`, `places/` | The plan, in exact whole feet |
| `line`, `lead`, `pull`, `role`, `guys/`, `warnings/`, `permissions`, `survey`, `clear_ground` | The rules, with no page in them |
| `promises/`, `*_proofs` | What's proved |
| `job_file/` | Opening and saving a job |
| `project`, `saved_project`, `planner` | The work, its saved form and every way to change it |
| `map/`, `panel/`, `sheet/` | The map, the column beside it and the three lists |

It uses Stet's look, data tables, gestures, undo, dialog, menus, toasts, tooltips, shortcuts, icons and the file button of uploads. These were left out:

- **The `Zoomable` view** enlarges its whole picture and zooms on a double click, but here the markers keep their size and clicks place poles. The map uses that package's zoom rules and buttons under its own `<svg>`.
- **The uploads' queue and drop zone** are for sending files, and a job is only read here.
- **A toast** for unsaved work could be dismissed, and would cover controls.
- **Tabs and panes** would hide or clip the lists, which have to print together.
