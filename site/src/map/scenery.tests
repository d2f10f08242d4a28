import test_tabs { BrowserTab, css }
import ../job_file/files { box, cedar_road, drawn, geojson, in_pine_county }
import ../page_helpers { open_job, open_planner }

with test_tabs

fn open_cedar_road() -> BrowserTab {
  lot = drawn(
    "parcel",
    `"number":"7-04","owner":"WM. HOWMAN FAMILY TRUST"`,
    box(900.0, 900.0, 960.0, 1000.0),
  )
  tab = open_planner()
  open_job(
    tab,
    "Cedar Road.geojson",
    geojson(cedar_road() + [in_pine_county(lot)] + cedar_road()[8..10]),
  )
  tab
}

test "each of an opened site's labels is within its parcel's bounds, at any zoom" {
  tab = open_cedar_road()
  expect tab.texts(css("#plan .parcel-number")) == ["7-00", "R-1", "7-01", "7-02", "703", "7-04"]
  for _ in 0..3 {
    parcels = tab.bounding_boxes(css(".soil"))
    for i, label in tab.bounding_boxes(css(".parcel-label")) {
      expect parcels[i].x <= label.x and label.x + label.width <= parcels[i].x + parcels[i].width
      expect parcels[i].y <= label.y and label.y + label.height <= parcels[i].y + parcels[i].height
    }

    tab.click("Zoom in")
  }
}

test "features that share a name are all drawn" {
  tab = open_cedar_road()
  expect [".road .edge", ".building", ".meter"].map(it => tab.count(css(it))) == [2, 2, 2]
}

test "an opened site's parcels are drawn over a plan of unmapped land, which the legend explains" {
  tab = open_cedar_road()
  expect tab.is_visible("Unmapped land")
  expect tab.count(css("#plan .unmapped[width=\"2000\"][height=\"1000\"] ~ .ground")) == 6
  tab.type("Site", "Quarry Lane")
  expect not tab.is_visible("Unmapped land") and tab.count(css(".unmapped")) == 0
}
