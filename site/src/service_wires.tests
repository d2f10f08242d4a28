// The wire from a farm's transformer to its meter.
import test_tabs { BrowserTab, css }
import ./job_file/files { ames, box, drawn, geojson, route }
import ./page_helpers { column, open_site, row, three_lists, warnings }
import ./samples { sample, with_farms }
import ./second_methods { meets, service_to }
import ./sheet/permission_list { requests }
import ./sheet/staking_list { stakes }
import ./site { Site }
import ./survey { Survey }

// Bell has refused the strip between Ames's land and Cole's.
fn open_strips(p2_east: F64) -> BrowserTab {
  strips = [
    drawn("parcel", `"number":1,"owner":"Ames"`, box(0.0, 0.0, 505.0, 1000.0)),
    drawn("parcel", `"number":2,"owner":"Bell","refused":true`, box(505.0, 0.0, 530.0, 1000.0)),
    drawn("parcel", `"number":3,"owner":"Cole"`, box(530.0, 0.0, 1000.0, 1000.0)),
    drawn("farm", `"name":"Cole farm"`, [(540.0, 500.0)]),
  ]

  open_site("Ames", geojson(strips + ames()[1..] + route([(470.0, 300.0), (p2_east, 500.0)])))
}

test "each parcel under a service wire is listed, refused or not" with test_tabs {
  tab = open_strips(497.0)
  for is_refused in ["yes", "no"] {
    expect three_lists(tab)[1].replace("\"", "").lines()[1..] == [
      "Ames,Parcel 1,11.6,Poles Tap, P1, P2; Anchors for Tap, P1, P2; Spans Tap–P1, P1–P2;"
        + " Service to Cole farm,no",
      "Bell,Parcel 2,0.6,Service to Cole farm,{is_refused}",
      "Cole,Parcel 3,10.8,Service to Cole farm,no",
    ]
    expect row(tab, "materials", 2)[1] == "391 ft"
    tab.click("Bell has refused parcel 2")
  }
}

test "a service wire over refused land is its pole's warning, until the refusal is taken back"
    with test_tabs {
  tab = open_strips(497.0)
  warning = "Service to Cole farm is over Bell land, where permission was refused."
  expect warnings(tab) == [warning]
  expect row(tab, "staking", 3)[9] == "{warning} Transformer for Cole farm."
  expect tab.texts(css(".pole.is-faulty .name")) == ["P2"]
    and tab.count(css(".span.is-faulty")) == 0
  tab.click("Allow Bell 2 again")
  expect tab.is_visible("No warnings. Ready to stake.")
}

test "a farm that isn't reached has no service wire" with test_tabs {
  tab = open_strips(494.0)
  expect warnings(tab)
    == ["Cole farm isn't reached. Put a pole in its ring, within 45 ft of the meter."]
  expect column(tab, "permissions", 2) == ["1"]
}

test "service wires add their reasons and their warnings, after the others, and nothing else" (
  seed: u64,
) {
  it = sample(seed)
  (line, limits) = (it.line, it.limits)
  (bare, site) = (Site { ..it.site, farms: [] }, with_farms(it.site, line, seed))
  (without, survey) = (Survey(line, bare, limits), Survey(line, site, limits))
  (asked_without, asked) = (requests(without, line, bare), requests(survey, line, site))
  for parcel in site.parcels {
    names = site.farms
      .filter(
        farm => service_to(farm, line) is some((_, wire)) and meets(parcel.region.outline, wire)
      )
      .map(farm => farm.name)
    var uses = asked_without.filter(row => row.parcel == parcel.number).flat_map(row => row.uses)
    if names.size == 1 { uses.push("Service to {names[0]}") }
    if names.size > 1 { uses.push("Services to {names.join(", ")}") }
    rows = asked.filter(row => row.parcel == parcel.number)
    expect rows.size == min(uses.size, 1) and rows.all(row => row.uses == uses)
  }

  var expected = stakes(without, line, bare, limits).map(row => (row.pull, row.guys, row.warnings))
  for farm in site.farms {
    (pole, wire) = service_to(farm, line) else continue
    refused = site.parcels.first_where(one => one.is_refused and meets(one.region.outline, wire))
    owner = refused?.owner else continue
    expected[pole].2.push(
      "Service to {farm.name} is over {owner} land, where permission was refused."
    )
  }

  expect stakes(survey, line, site, limits).map(row => (row.pull, row.guys, row.warnings))
    == expected
}
