import test_tabs { BrowserTab, css }
import ../geometry { Point }
import ../page_helpers { drag, open_planner }
import ../place { Place }

with test_tabs

fn path(tab: BrowserTab, selector: Str) -> Text { tab.attribute(css(selector), "d") else "" }

fn traced(outline: [Point]) -> Text { "M {outline.map(it => "{it.x} {it.y}").join(" L ")} Z" }

test "a guy is drawn to its anchor, and the arrow points the other way" {
  tab = open_planner()
  tab.click("More")
  tab.click("Remove all new poles")
  tab.press("n")
  drag(tab, (368.0, 568.0), (302.0, 552.0))

  // The span runs along a 4-3-5 triangle, so each anchor is 24 ft across and 18 ft up or down.
  expect path(tab, ".wire") == "M 142 672 L 302 552"
  expect tab.count(css(".cable[d=\"M 142 672 L 118 690\"]")) == 1
  expect tab.count(css(".cable[d=\"M 302 552 L 326 534\"]")) == 1
  expect tab.count(css(".anchor[transform^=\"translate(326 534)\"]")) == 1
  expect tab.attribute(css("#pole-0 .pull"), "transform") == "rotate(53)"
  expect tab.attribute(css("#pole-1 .pull"), "transform") == "rotate(233)"
}

test "a road is drawn as wide as the rules take it to be" {
  tab = open_planner()
  expect tab.attribute(css(".road .edge[d=\"M 170 900 L 170 0\"]"), "stroke-width") == "26"
}

test "the scale bar is as long as the distance that it names" {
  tab = open_planner()
  pixels_per_foot = tab.bounding_box(css("#plan")).width / 1400.0
  expect tab.texts(css(".ruler")) == ["100 ft"]
  expect tab.bounding_box(css(".ruler")).width.is_near(100.0 * pixels_per_foot, 1.0)
}

test "a farm's ring changes once it's reached" {
  tab = open_planner()
  expect tab.count(css(".service-area.is-served")) == 1
  drag(tab, (1190.0, 185.0), (1160.0, 230.0))
  expect tab.count(css(".service-area.is-served")) == 0
  tab.press("escape")
  expect tab.is_visible("Choose “Add poles” to carry the line on to each red ring.")
}

test "a service wire is drawn from its pole to the meter, for as long as the farm is reached" {
  tab = open_planner()
  expect path(tab, "#plan .service-wire") == "M 1190 185 L 1226 176"
  drag(tab, (1190.0, 185.0), (1200.0, 150.0))
  expect path(tab, "#plan .service-wire") == "M 1200 150 L 1226 176"
  drag(tab, (1200.0, 150.0), (1160.0, 230.0))
  expect tab.count(css("#plan .service-wire")) == 0
}

test "an arrow's length is in proportion to its pull" {
  tab = open_planner()

  // An end has a whole span's pull, which is 52 pixels, plus 9 for the pole and the arrow's point.
  expect tab.bounding_box(css("#pole-0 .pull")).width.is_near(61.0, 2.0)
  drag(tab, (360.0, 672.0), (349.0, 460.0))
  expect tab.texts(css("#pole-1 .pounds")) == ["2,551 lb"]
  expect tab.bounding_box(css("#pole-1 .pull")).height.is_near(9.0 + 52.0 * 2551.0 / 1800.0, 2.0)
}

test "each parcel, pond and building is drawn with the outline that the rules use" {
  tab = open_planner()
  for place in Place.all {
    tab.type("Site", place.title)
    site = place.site()
    expect tab.count(css(".boundary")) == site.parcels.size
    for parcel in site.parcels {
      expect tab.count(css(".boundary[d=\"{traced(parcel.region.outline)}\"]")) == 1
    }

    for it in site.obstacles {
      expect tab.count(css(".{it.kind.name}[d=\"{traced(it.region.outline)}\"]")) == 1
    }
  }
}

test "each road, driveway and creek is drawn where the rules take it to be" {
  tab = open_planner()
  for place in Place.all {
    tab.type("Site", place.title)
    for way in place.site().ways {
      center = way.stretches.map(it => "M {it.from.x} {it.from.y} L {it.to.x} {it.to.y}").join(" ")
      edge = css(".{way.kind.name} .edge[d=\"{center}\"]")
      expect tab.attribute(edge, "stroke-width") == "{2 * way.half_width}"
    }
  }
}
