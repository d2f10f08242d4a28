# Power Pole Staking

A planner for a short rural power line. Move a pole, and the page works out the pull at its neighbors, the guy wires they need and whose land the anchors stand on. It produces a staking list, a materials count and a permission list, to print or to download as CSV.

It's a web page with no server, written in Stet, whose pages are experimental. It has only been tried in Chromium.

    stet run --watch    # serves it at http://127.0.0.1:8080
    stet test           # runs the tests, which need Node 22.15 and Chromium
    stet prove          # proves the claims

## Using it

- **Drag a pole,** or select it and use the arrow keys. Green dots show where it would cause no warning, and the panel lists what the move changed.
- **Choose "Add poles"** and click the ground to extend the line. Click a pole first to branch from it, or click a span to split it. A farm is reached when a pole stands in its ring.
- **Enter the crew's limits** under the map: span, wire tension, number of wires, the pull that a bare pole can take, and a guy's rating.
- **Tick an owner who refuses,** and the guys keep off that parcel.

There are two made-up sites, and you can't load your own. The work is saved in the browser. Undo goes back as far as the last reload, or the last change in another tab.

## The rules

- **Pull.** Each span pulls with the tension of all its wires. A pole's pull is the vector sum of its spans', rounded to the pound. The existing line runs straight through the tap, so it adds nothing.
- **Guys.** A pole that's pulled past the limit gets a guy, 30 ft up and 30 ft behind the pull. If that's blocked or overloaded, leads of 15 to 45 ft are tried, and then a splayed pair. If none fits, the pole gets a warning.
- **Anchors** keep more than 3 ft from roads, driveways and creeks, and stay out of ponds, buildings and refused land. A guy can't pass over any of those.
- **Permission** is needed for each parcel under a pole, an anchor, a span or a guy. A boundary belongs to both sides, and a road's right-of-way is a parcel. An owner with two parcels has two rows.
- **Other warnings** are for a span that's too long, is over a building or refused land, or meets other wires; a pole in a road, water or a building; and a farm that isn't reached.
- **Poles** stand on whole feet, at least 50 ft apart. Spans are shown rounded up.

The ground is taken as flat, and wind, ice, sag and soil are left out. So this is a sketch, and not an engineer's design.

## What's proved

These hold for any line, site and limits, whenever a survey is returned. They're in `promises.stet`, `survey.stet` and `line.stet`, under `site/src`.

- Every pole whose pull is over the limit has a guy or a warning, and no other pole has a guy. No guy's load is over its rating. Working out the pulls and the loads is only tested, and so is finding a guy where one would fit.
- No anchor is in a road, a driveway or a creek, or within 3 ft of one.
- A parcel with a pole or an anchor on it, or any part of a span over it, is on the permission list exactly once. Parcels are cut into triangles for this, and the cutting is only tested.
- A line with no warnings has no span over the limit, and no overloaded pole without a guy.
- Every pole leads back to the tap, with no loop, and no two are closer than 50 ft.

## What's only tested

- The pulls, against the corner formula and cases worked by hand, and that the guys cancel them.
- That a guy passes over nothing it shouldn't, the other warnings, the green dots and the materials.
- That no untouched parcel is listed, against a second method that uses the parcels' outlines.
- The page itself: what it draws and lists, dragging, touch, keys, undo, saving, two tabs, downloads and the print styles.

## The code

| In `site/src` | |
|-|-|
| `geometry`, `region`, `site`, `place`, `places/` | The plan, in exact whole feet |
| `line`, `limits`, `pull`, `bracing`, `station`, `permissions`, `survey`, `clear_ground` | The rules, with no page in them |
| `promises`, `geometry_proofs` | The proofs |
| `project`, `planner`, `keys` | What's saved, and every way to change it |
| `map/`, `panel/`, `sheet/` | The map, the column beside it and the three lists |

It uses Stet's look, data tables, gestures, undo, dialog, menus, toasts, tooltips, shortcuts and icons. These were left out:

- **The `Zoomable` view** enlarges its whole picture and zooms on a double click, but here the markers keep their size and clicks place poles. The map uses that package's zoom rules and buttons under its own `<svg>`.
- **Tabs and panes** would hide or clip the lists, which have to print together.
