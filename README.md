# Power Pole Staking

A planner for a short rural power line. Move a pole, and the page works out the pull at its neighbors, the guy wires they need and whose land the anchors stand on. It produces a staking list, a materials count and a permission list, to print or to download as CSV.

It's a web page with no server, written in Stet, whose pages are experimental. It has only been tried in Chromium.

    stet run --watch    # serves it at http://127.0.0.1:8080
    stet test           # runs the tests, which need Node 22.15 and Chromium
    stet prove          # proves the claims

## Using it

- **Drag a pole,** or select it and use the arrow keys. Green dots show where it would cause no warning, and give no other pole a new kind, or a warning for another farm's service. The panel lists what the move changed, at any pole.
- **Choose "Add poles"** and click the ground to extend the line. Click a pole first to branch from it, or click a span to split it. A farm is reached when a pole stands in its ring.
- **Enter the crew's limits** under the map: span, wire tension, number of wires, the pull that a bare pole can take, and a guy's rating. Each site keeps its own five, and a made-up site starts with the defaults. Clearing the line or going back to the example leaves them.
- **Set a pole's "Guy lead"** in its panel, to choose how far from it the anchors stand. It takes a whole number from 10 to 60 ft, and blank lets the page choose. Anything else changes nothing. Each change is one step of Undo.
- **Tick an owner who refuses,** and the guys keep off that parcel. A refusal covers one parcel, and not all of its owner's land.
- **Zoom in,** and pan by dragging the ground, or with the arrow keys while no pole is selected. A pole that's selected or moved out of sight is brought into view. A zoomed map prints the part that's shown.
- **"Open job"** reads your own site from a GeoJSON file, and **"Save job"** downloads the site that's shown as one, with its line, refusals and limits. See [Job files](#job-files).

An opened site joins the menu under its file's name, without the ending, and replaces any that was opened under that name. If a made-up site has the name too, the menu adds "(opened)". An opened site has no example, and "Remove this site" is under More. The two made-up sites always stay. A parcel's label shrinks or turns to stay within its outline, and grows as the map is zoomed.

The work is saved in the browser, opened sites included. That has room for some twenty of the largest. Undo covers opening and removing a site. It goes back up to 1,000 steps, as far as the last reload or the last change in another tab. Clearing the line doesn't ask first, since Undo brings it back. Work that was saved with one set of limits for all sites opens with that set on each.

While the latest change is unsaved, a red bar says "Not saved on this device. Use Save job to keep this work." It has its own row under the top bar, and holds the top of the window as the page scrolls. It can't be dismissed, doesn't print, and goes once a save succeeds, which keeps all the changes so far. Until then that tab doesn't follow another's changes, and its save replaces them.

## The rules

- **Pull.** Each span pulls with the tension of all its wires. A pole's pull is the vector sum of its spans'. It's judged as it's shown, rounded to the pound. The existing line runs straight through the tap, so it adds nothing. One that ends at the tap is taken as already guyed.
- **Guys.** A pole that's pulled past the limit gets a guy, 30 ft up and 30 ft behind the pull. If that's blocked or overloaded, leads of 15 to 45 ft are tried, and then a splayed pair. What the guys leave of the pull has to be within the bare pole's limit.
- **A lead that's set** is the only one that's tried: one guy, and then a splayed pair. The anchors are still rounded to whole feet, so a lead of 40 may be listed as 39 or 41 ft. The pole's notes end with "Lead set to 40 ft.", even if it has no guy. The lead stays with its pole when that's moved or renumbered, and a new pole has none. "Remove all new poles" leaves the tap's.
- **A lead of over 45 ft** is longer than any that the page picks, and could reach the next pole. So such a guy also keeps more than 5 ft from every other pole.
- **If no guy fits,** the pole gets a warning, which names what stopped the usual one, or the single guy at the lead that's set. The first of these is blamed: the plan's edge, something on the ground, a refusal, the existing line, a span or a neighboring pole, or an overload. Spans go by the number of the pole that they feed, and a neighbor by the span that joins it.
- **Anchors** keep more than 3 ft from roads, driveways, creeks and refused parcels, and stay out of ponds and buildings. A guy can't pass over any of those. Other property lines have no setback. Nor do meters and buildings, for an anchor, a pole or a span. An anchor's distance and bearing are rounded, so they're always followed by its exact place.
- **Wires.** Every part of a guy keeps more than 5 ft from the existing line and from every span, as seen from above. Only the wires on its own pole are exempt, and the existing line is on the tap. So a move can change the guys of a pole that isn't a neighbor.
- **Guys that meet.** Where two poles' guys come within 5 ft, both stay where they are. Each pole gets one warning, which names the lowest-numbered pole whose guy it meets.
- **Permission** is needed for each parcel under a pole, an anchor, a span, a guy or a service wire. A boundary belongs to both sides, and a road's right-of-way is a parcel. An owner with two parcels has two rows.
- **A service wire** runs straight to a farm's meter from the pole with its transformer, which is the nearest within 45 ft, or the lowest-numbered of several. Each parcel under it is needed for "Service to Cole farm", after its other reasons, or for "Services to A, B", in the file's order. If any of them is refused, that pole gets a warning for that farm, after its others, which names the first such parcel's owner. The map draws the wire as a thin line. It has no other warning, and changes no pull, guy or material.
- **Unmapped land** is ground in no parcel. It's hatched on the map, and is "unmapped" wherever an owner would be named. Guys are chosen without regard to it. A pole gets one warning if it stands there, one if any of its anchors does, and one if more than 5 ft of its span, in all, passes over it. A green dot also keeps the neighbors' anchors off it.
- **A span and the existing line.** A span that isn't on the tap "runs into other wires" if any part of it is within 5 ft of the existing line. A span on the tap does if its far pole is that close, or if it comes that close to an end of the existing line that's 50 ft or more from the tap. Otherwise it may cross that line, since a tap can be up to 2 ft off it.
- **Other warnings** are for a span that's too long, is over a building or refused land, or meets other wires; a pole in a road, water or a building; and a farm that isn't reached.
- **Poles** stand on whole feet, at least 50 ft apart. Spans are shown rounded up. A line begins at its site's tap, and keeps to its plan.
- **Positions** are in the file's coordinates. On a made-up site, they're from the plan's southwest corner.

The ground is taken as flat, and wind, ice, sag and soil are left out. So this is a sketch, and not an engineer's design.

## Job files

A job file is a GeoJSON FeatureCollection in UTF-8, whose coordinates are feet east and north, as in a state plane export. Each feature has a `kind` property. These kinds make up the site:

| `kind` | Geometry | Properties |
|-|-|-|
| `parcel` | Polygon | `number` (text or a number), `owner`, and optionally `refused` (true or false) |
| `road`, `driveway`, `creek` | LineString | `name`, `width` (2 to 100 ft, rounded up to an even number) |
| `building`, `pond` | Polygon | `name` |
| `farm` | Point, at the meter | `name` |
| `existing line` | LineString of two points | |
| `tap` | Point | Optionally `lead` |

- Other properties and heights are ignored. A null counts as missing, and the spaces round a text are dropped. A Multi geometry with one part counts as that part.
- Coordinates round to the nearest foot, halves upward, before anything is measured.
- A ring ends by repeating its first point, and the repeat isn't counted. It may run either way round, bend inward, and have doubled corners or corners in line.
- Overlapping parcels both count. Names may repeat, and a name is given just once among a point's owners, or among the ways under a span. Where order matters, it's the file's.
- The plan is the smallest rectangle that holds the site's features, going by the center lines of ways.

A saved job has these too. They don't count toward the plan, or toward the limits on features and points.

| `kind` | Geometry | Properties | On opening |
|-|-|-|-|
| `pole` | Point | `name`, `fed_from`, and optionally `lead` | The poles are "P1", "P2" and so on, in that order. Each is fed from "Tap" or an earlier pole |
| `span` | LineString | `name`, `feet` | Skipped, and worked out afresh |
| `anchor` | Point | `pole` | Skipped, and worked out afresh |

A `lead` is the "Guy lead" of that pole or of the tap. It has to be a whole number from 10 to 60, such as 40 or 40.0, and not text. It's saved only where one is set.

Beside `features` a saved job has `limits`, which needs all five of these. They become that site's limits, and no other's. A file with no `limits` takes those that are on screen as it's opened.

| Limit | Value |
|-|-|
| `longest_span` | A whole number from 50 to 2,000 ft |
| `wire_tension` | A whole number from 10 to 10,000 lb |
| `circuit` | "single_phase", "two_phase" or "three_phase" |
| `pole_limit`, `guy_rating` | A whole number from 100 to 50,000 lb |

If the opened file had a `crs`, the saved one has the same, so that map software puts the job in the right place. The page reads it only to reject a file in meters, and knows just these: EPSG 3857, 6330–6348, 26901–26923 and 32601–32660. The name has to be written as "EPSG:26915" or "urn:ogc:def:crs:EPSG::26915", and be the `name` among the `crs`'s `properties`, or the whole `crs`. **Any other file is taken as feet,** even if it's in meters. A site that's already saved in the browser still loads, whatever its `crs`, though a job that's saved from one in meters won't open.

This example opens, and is ready to stake:

```json
{
  "type": "FeatureCollection",
  "limits": {"longest_span": 300, "wire_tension": 900, "circuit": "single_phase", "pole_limit": 500, "guy_rating": 4000},
  "features": [
    {"type": "Feature", "properties": {"kind": "parcel", "number": "3-01", "owner": "Ames", "refused": false},
     "geometry": {"type": "Polygon", "coordinates": [[[5000, 2000], [5500, 2000], [5500, 2300], [5000, 2300], [5000, 2000]]]}},
    {"type": "Feature", "properties": {"kind": "parcel", "number": "3-02", "owner": "Bell", "refused": true},
     "geometry": {"type": "Polygon", "coordinates": [[[5500, 2000], [5600, 2000], [5600, 2300], [5500, 2300], [5500, 2000]]]}},
    {"type": "Feature", "properties": {"kind": "road", "name": "Elm Road", "width": 24},
     "geometry": {"type": "LineString", "coordinates": [[5130, 2000], [5130, 2300]]}},
    {"type": "Feature", "properties": {"kind": "farm", "name": "Ames farm"},
     "geometry": {"type": "Point", "coordinates": [5400, 2180]}},
    {"type": "Feature", "properties": {"kind": "existing line"},
     "geometry": {"type": "LineString", "coordinates": [[5100, 2000], [5100, 2300]]}},
    {"type": "Feature", "properties": {"kind": "tap"},
     "geometry": {"type": "Point", "coordinates": [5100, 2150]}},
    {"type": "Feature", "properties": {"kind": "pole", "name": "P1", "fed_from": "Tap"},
     "geometry": {"type": "Point", "coordinates": [5380, 2150]}},
    {"type": "Feature", "properties": {"kind": "span", "name": "Tap–P1", "feet": 280},
     "geometry": {"type": "LineString", "coordinates": [[5100, 2150], [5380, 2150]]}},
    {"type": "Feature", "properties": {"kind": "anchor", "pole": "Tap"},
     "geometry": {"type": "Point", "coordinates": [5070, 2150]}},
    {"type": "Feature", "properties": {"kind": "anchor", "pole": "P1"},
     "geometry": {"type": "Point", "coordinates": [5410, 2150]}}
  ]
}
```

**A file opens whole, or changes nothing.** The message stays until it's dismissed. It gives the first faulty feature's place in the file, counting from 1, and any name or number. The site's features are checked before the poles. A file is rejected for:

- a `crs` that's one of those in meters. This is checked first, and the message gives the code;
- an unknown kind, a wrong geometry, or a missing, blank or invalid property;
- an outline that has a hole or, once rounded, has no area or meets itself;
- a parcel number that's used twice;
- anything but one existing line, and one tap within 2 ft of it;
- a plan that isn't 100 to 5,280 ft each way. If it's too small, the message says that coordinates must be feet, not degrees;
- over 500 of the site's features, 500 points in one, or 10,000 points in all;
- a pole that's out of order, isn't fed from an earlier one, is off the plan or is within 50 ft of another;
- a limit that's missing or out of range;
- a size of over 50 MB, which could use up the page's memory.

## What's proved

These hold for any line, site and limits, and for every spot along a wire. Most are in `site/src/promises.stet`.

The proofs are about what's worked out once a site has been read. Reading its file is only tested, and so is showing the answers on screen, on paper and in a CSV. It isn't proved that the work always finishes without an error.

**Guys**

The sums behind the first two rules are only tested: a pole's pull, a guy's load, how hard a guy holds, and where a lead puts an anchor. The last two hold wherever an anchor is put.

- Every pole whose pull is over the limit has a guy, or a warning that it needs one. No other pole has either. No guy's load is over its rating, and what a pole's guys leave of its pull is within the bare pole's limit.
- If a pole's lead is set, no other lead is tried. If it's blank, only 15, 20 … 45 ft are. One guy at the set lead, or else at 30 ft, is used wherever it fits. A pole goes without only if nothing fits at any of its leads, as one guy or as a pair that's splayed 20°, 35° or 50° each way.
- No anchor is in a road, a driveway, a creek or refused land, or within 3 ft of one. None is in a pond or a building. No part of a guy passes over any of those.
- No part of a guy is within 5 ft of a span that isn't on its own pole. Only the tap's guys may come that close to the existing line. With a lead set to over 45 ft, no part is within 5 ft of another pole.

**Permission**
- A parcel is on the permission list exactly once if a pole or an anchor stands on it, or any part of a span, a guy or a service wire passes over it. A boundary counts.
- Its row has its number, its owner and at least one reason, so long as no two parcels share a number. That's checked as a file is opened, and tested for the two made-up sites.

**A line that's "Ready to stake"**
- No overloaded pole lacks a guy, and every farm has a pole within 45 ft. No service wire passes over refused land.
- No pole is in a pond or a building, or within 3 ft of a road, a driveway or a creek.
- No span is over the limit, or passes over a building or refused land.
- No two poles' guys come within 5 ft, and two new spans do only if they share a pole.
- Only the tap's spans come within 5 ft of the existing line. Even those don't have their far pole that close, or come that close to an end of it that's 50 ft or more from the tap.
- Every pole and anchor stands on a parcel that's on the permission list. For a point exactly on the line between two of a parcel's corners, that's only tested. A guy may still pass over unmapped land.

**The lists**
- The list beside the map has every pole's warnings, and has as many rows as its heading says.
- The staking list has a row for each pole, with its position in the site's coordinates and its pull. If its lead is set, its notes end by saying so.
- That row has an entry for each anchor and each warning. What an entry says is only tested, and that includes the anchor's position.

**The line**
- Every pole leads back to the tap, with no loop, and no two are closer than 50 ft.
- Moving, adding or removing a pole, or splitting a span, changes only the spans at that pole. Each pole keeps its lead, and a new one has none.
- Setting a lead changes no pole's place, no span and no other lead.

**The sites**

That each control makes the right one of these changes is only tested, and so are saving and Undo.

- Changing a site's line, refusals or limits, going back to its example, opening it or removing it leaves every other site's map, line, refusals and limits as they were. Those are all that a site's lists are made from.
- A site has the limits that were entered for it, or its file's, or for a file with none, those that were on screen. Changing its line or going back to its example leaves them.

## What's only tested

- The pulls, against the corner formula, cases worked by hand and a second method, and that the guys cancel them.
- Where the anchors stand, their loads, the order in which the other leads are tried, and what's blamed when none fits, against a plain search and cases worked by hand.
- That each anchor is within a rounding of a set lead, at every lead and every whole degree of pull. That one pole's lead never changes another's guys, on lines drawn at random.
- Which pole is named when guys meet, and that each gets just one warning for it.
- That nothing is found to touch when it doesn't, which would list a parcel, give a warning or refuse a guy needlessly. The permission list is compared with a second method.
- Which farms and which owner are named for a service wire, and in what order, against a second method. That the wire changes no pull or guy.
- How much of a span is over unmapped land, against cases worked by hand and a second method.
- Reading and rejecting files, by the rules above, on every code in meters and its neighbors, and on files damaged at random. That any outline which is accepted can be cut into triangles, on rings drawn at random.
- That a job which is saved and opened again has the same leads and gives the same three lists, on lines drawn at random and in the page. The example above is opened too.
- That a label is within its parcel. How wide its text is has to be guessed.
- That no span is needlessly warned of the existing line, against a second method. The warning for a span that doubles back along a span with which it shares a pole.
- The green dots, against a whole new survey. The materials, and the list of what a move changed.
- The wording of the lists, and the downloads. On lines drawn at random, a test follows the staking CSV to each pole, and to within a foot of each anchor, and checks the anchor's exact place.
- The page itself: that it draws and lists all that was worked out, dragging, touch, keys, the lead's field, undo, saving, work that an earlier version saved, the notice of unsaved work, two tabs and the print styles.

## What's checked as it runs

- A limit or a lead that's typed has to be in range, or it changes nothing. A printout gives the limits that are in use.
- A file is checked whole before anything is changed.
- A saved project is checked as it's loaded. If it breaks the line's rules or the range of a limit or a lead, has a line that doesn't begin at its site's tap or leaves its plan, or has an opened site that wouldn't open now for any reason but its `crs`, the page says so and starts from the example. At the next change, the old text is set aside under the storage key `project.unread`.

## The code

| In `site/src` | |
|-|-|
| `geometry`, `plan`, `region`, `outline`, `bundles`, `site`, `place`, `places/` | The plan, in exact whole feet |
| `line`, `limits`, `pull`, `bracing`, `station`, `service`, `permissions`, `survey`, `clear_ground` | The rules, with no page in them |
| `promises` | What's proved, stated from the ground |
| `geometry_proofs`, `outline_proofs`, `passing_proofs`, `bundle_proofs` | Why the tests of what touches what miss nothing |
| `job_file/`, `job_buttons` | Opening and saving a job |
| `project`, `planner`, `keys`, `unsaved_notice` | What's saved, every way to change it, and the bar that says when it isn't |
| `map/`, `panel/`, `sheet/` | The map, the column beside it and the three lists |

It uses Stet's look, data tables, gestures, undo, dialog, menus, toasts, tooltips, shortcuts, icons and the file button of uploads. These were left out:

- **The `Zoomable` view** enlarges its whole picture and zooms on a double click, but here the markers keep their size and clicks place poles. The map uses that package's zoom rules and buttons under its own `<svg>`.
- **The uploads' queue and drop zone** are for sending files, and a job is only read here.
- **A toast** for unsaved work could be dismissed, and would cover controls.
- **Tabs and panes** would hide or clip the lists, which have to print together.
