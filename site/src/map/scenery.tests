import test_tabs { BrowserTab, css }
import ../job_file/files { box, cedar_road, drawn, geojson, in_pine_county }
import ../job_file/largest { Crowding, largest_file }
import ../page_helpers { drag, open_site, position }

with test_tabs

// Cedar Road, with a small lot whose owner has a long name, and its barn and farm given twice.
fn open_awkward_site() -> BrowserTab {
  lot = drawn(
    "parcel",
    `"number":"7-04","owner":"WM. HOWMAN FAMILY TRUST"`,
    box(900.0, 900.0, 960.0, 1000.0),
  )
  open_site("Cedar Road", geojson(cedar_road() + [in_pine_county(lot)] + cedar_road()[8..10]))
}

test "each of an opened site's labels is within its parcel's bounds, at any zoom" {
  tab = open_awkward_site()
  expect tab.texts(css("#land .parcel-number")) == ["7-00", "R-1", "7-01", "7-02", "703", "7-04"]
  for _ in 0..3 {
    parcels = tab.bounding_boxes(css(".soil"))
    for i, label in tab.bounding_boxes(css(".parcel-label")) {
      expect parcels[i].x <= label.x and label.x + label.width <= parcels[i].x + parcels[i].width
      expect parcels[i].y <= label.y and label.y + label.height <= parcels[i].y + parcels[i].height
    }

    tab.click("Zoom in")
  }
}

test "features that share a name are all drawn" {
  tab = open_awkward_site()
  expect [".road .edge", ".building", ".meter"].map(it => tab.count(css(it))) == [2, 2, 2]
}

test "an opened site's parcels are drawn over a plan of unmapped land, which the legend explains" {
  tab = open_awkward_site()
  expect tab.is_visible("Unmapped land")
  expect tab.count(css("#land .unmapped[width=\"2000\"][height=\"1000\"] ~ .ground")) == 6
  tab.type("Site", "Quarry Lane")
  expect not tab.is_visible("Unmapped land") and tab.count(css(".unmapped")) == 0
}

test "a file at the limits opens, is drawn whole, and takes a drag that outlasts a reload" {
  set_time_limit(120s)
  (crowding, parcels) = each((Crowding.lots, 485), (Crowding.spirals, 20), (Crowding.creeks, 1))
  tab = open_site("Section 12", largest_file(crowding))
  drag(tab, (2460.0, 2780.0), (2470.0, 2800.0))
  tab.reload()
  expect position(tab, 12) == "2470 2800"
  expect tab.count(css(".boundary")) == parcels and tab.count(css(".parcel-label")) == parcels
}
