// The wire from a farm's transformer to its meter.
import test_tabs { BrowserTab, css }
import ./job_file/files { ames, box, divided_ames, drawn, geojson, route }
import ./page_helpers { column, csv_lines, open_site, row, warnings }
import ./samples { sample, with_farms }
import ./second_methods { meets, service_to }
import ./sheet/permission_list { requests }
import ./sheet/staking_list { stakes }
import ./site { Site }
import ./survey { Survey }

// Bell has refused the strip between Ames's land and Cole's.
fn open_strips(p2_east: F64) -> BrowserTab {
  strips = [
    drawn("parcel", `"number":1,"owner":"Ames"`, box(0.0, 0.0, 505.0, 1000.0)),
    drawn("parcel", `"number":2,"owner":"Bell","refused":true`, box(505.0, 0.0, 530.0, 1000.0)),
    drawn("parcel", `"number":3,"owner":"Cole"`, box(530.0, 0.0, 1000.0, 1000.0)),
    drawn("farm", `"name":"Cole farm"`, [(540.0, 500.0)]),
  ]

  open_site("Ames", geojson(strips + ames()[1..] + route([(470.0, 300.0), (p2_east, 500.0)])))
}

test "each parcel under a service wire is listed, refused or not" with test_tabs {
  tab = open_strips(497.0)
  for is_refused in ["yes", "no"] {
    expect csv_lines(tab, "Permissions")[1..] == [
      "Ames,Parcel 1,11.6,Poles Tap, P1, P2; Anchors for Tap, P1, P2; Spans Tap–P1, P1–P2;"
        + " Service to Cole farm,no",
      "Bell,Parcel 2,0.6,Service to Cole farm,{is_refused}",
      "Cole,Parcel 3,10.8,Service to Cole farm,no",
    ]
    expect row(tab, "materials", 2)[1] == "391 ft"
    tab.click("Bell has refused parcel 2")
  }
}

test "a service wire over refused land is its pole's warning, until the refusal is taken back"
    with test_tabs {
  tab = open_strips(497.0)
  warning = "Service to Cole farm is over Bell land, where permission was refused."
  expect warnings(tab) == [warning]
  expect row(tab, "staking", 3)[9] == "{warning} Transformer for Cole farm."
  expect tab.texts(css(".pole.is-faulty .name")) == ["P2"]
    and tab.count(css(".span.is-faulty")) == 0
  tab.click("Allow Bell 2 again")
  expect tab.is_visible("No warnings. Ready to stake.")
}

test "a farm that isn't reached has no service wire" with test_tabs {
  tab = open_strips(494.0)
  expect warnings(tab)
    == ["Cole farm isn't reached. Put a pole in its ring, within 45 ft of the meter."]
  expect column(tab, "permissions", 2) == ["1"]
}

test "the tap can serve a farm, with no new line at all" with test_tabs {
  tab = open_site("Ames", geojson(ames() + [drawn("farm", `"name":"Ames farm"`, [(330.0, 330.0)])]))
  expect tab.is_visible("No warnings. Ready to stake.")
  expect column(tab, "staking", 10) == ["Existing pole. Transformer for Ames farm."]
  expect csv_lines(tab, "Permissions")[1..]
    == ["Ames,Parcel 1,23.0,Pole Tap; Service to Ames farm,no"]
  expect column(tab, "materials", 2) == ["0", "0 ft", "0 ft", "0", "0", "0", "0 ft", "1"]
}

test "a pole that serves two farms names them in the file's order" with test_tabs {
  (west, east) = (box(0.0, 0.0, 520.0, 1000.0), box(520.0, 0.0, 1000.0, 1000.0))
  farms = [
    drawn("farm", `"name":"Young farm"`, [(530.0, 330.0)]),
    drawn("farm", `"name":"Bell farm"`, [(530.0, 270.0)]),
  ]
  land = divided_ames(west, east, `"number":2,"owner":"Bell"`)
  tab = open_site("Ames", geojson(land + farms + route([(500.0, 300.0)])))
  expect tab.is_visible("No warnings. Ready to stake.")
  expect row(tab, "materials", 8)[..2] == ["Transformers", "2"]
  expect row(tab, "staking", 2)[9] == "Transformer for Young farm. Transformer for Bell farm."
  expect csv_lines(tab, "Permissions")[2]
    == "Bell,Parcel 2,11.0,Anchor for P1; Services to Young farm, Bell farm,no"

  tab.click("Bell has refused parcel 2")
  expect row(tab, "staking", 2)[8]
    == "15 ft at 070° (514 east, 305 north), on Ames land"
      + " 15 ft at 110° (514 east, 295 north), on Ames land"
  expect warnings(tab) == [
    "Service to Young farm is over Bell land, where permission was refused.",
    "Service to Bell farm is over Bell land, where permission was refused.",
  ]
}

test "service wires add their reasons and their warnings, after the others, and nothing else" (
  seed: u64,
) {
  it = sample(seed)
  (line, limits) = (it.line, it.limits)
  (bare, site) = (Site { ..it.site, farms: [] }, with_farms(it.site, line, seed))
  (without, survey) = (Survey(line, bare, limits), Survey(line, site, limits))
  (asked_without, asked) = (requests(without, line, bare), requests(survey, line, site))
  for parcel in site.parcels {
    names = site.farms
      .filter(
        farm => service_to(farm, line) is some((_, wire)) and meets(parcel.region.outline, wire)
      )
      .map(farm => farm.name)
    var uses = asked_without.filter(row => row.parcel == parcel.number).flat_map(row => row.uses)
    if names.size == 1 { uses.push("Service to {names[0]}") }
    if names.size > 1 { uses.push("Services to {names.join(", ")}") }
    rows = asked.filter(row => row.parcel == parcel.number)
    expect rows.size == min(uses.size, 1) and rows.all(row => row.uses == uses)
  }

  var expected = stakes(without, line, bare, limits).map(row => (row.pull, row.guys, row.warnings))
  for farm in site.farms {
    (pole, wire) = service_to(farm, line) else continue
    refused = site.parcels.first_where(one => one.is_refused and meets(one.region.outline, wire))
    owner = refused?.owner else continue
    expected[pole].2.push(
      "Service to {farm.name} is over {owner} land, where permission was refused."
    )
  }

  expect stakes(survey, line, site, limits).map(row => (row.pull, row.guys, row.warnings))
    == expected
}
