import test_tabs { css, open_tab }

with test_tabs

// The sentences are written in pieces, which run together unless each has its space.
test "the help reads as whole sentences" {
  tab = open_tab("/")
  tab.click("Help")
  expect tab.texts(css(".help li:has(strong), .help p")) == [
    "Pull. Each span pulls with the tension of all its wires."
      + " Those pulls are added by direction at each pole, and rounded to the nearest pound.",
    "Guys. A guy is attached 30 ft up, and is anchored 30 ft behind the pull."
      + " If that won't do, leads from 15 to 45 ft are tried, and then a splayed pair.",
    "Guy lead. To choose how far from a pole its anchors stand, select it and enter 10 to 60 ft."
      + " Only that lead is tried, as one guy and then as a pair, and the pole gets a warning if"
      + " neither fits. Over 45 ft, a guy also keeps 5 ft from other poles."
      + " Blank lets the page choose.",
    "Anchors keep 3 ft from roads, driveways, creeks and refused land, and out of ponds and"
      + " buildings. A guy can't pass over any of those.",
    "Wires. A guy keeps 5 ft from every wire that isn't on its own pole."
      + " If two poles' guys come within 5 ft, both poles get a warning.",
    "Permission is needed for each parcel under a pole, an anchor, a span, a guy or the wire to a"
      + " farm's meter.",
    "Unmapped land is in no parcel."
      + " A pole or an anchor on it gets a warning, and so does a span with more than 5 ft over it.",
    "This is a sketch on flat ground."
      + " It leaves out wind, ice, sag and soil, so it's no substitute for an engineer's design.",
    "“Open job” reads a GeoJSON file in feet east and north. Each feature needs a “kind”:"
      + " parcel, road, driveway, creek, building, pond, farm, existing line or tap."
      + " “Save job” downloads such a file, with the line, its leads, the refusals and the limits.",
    "Tab goes from pole to pole, and Enter to its panel."
      + " The arrows move one by a foot, or by ten with Shift."
      + " Ctrl and the wheel zoom the map, and the arrows pan it while no pole is selected.",
  ]
}
