// No claim says what a view draws, so these read the page back and compare it with the survey.
import test_tabs { css }
import ./geometry { Point }
import ./line { Line, pole_name }
import ./page_helpers { column, open_project }
import ./panel/notices { notices }
import ./place { Place }
import ./project { Project }
import ./samples { sample }
import ./sheet/permission_list { requests }
import ./sheet/staking_list { stakes }

with test_tabs

test "the map shows every pole, span, guy and fault of a drawn line" {
  it = sample(u64(each(0..6)))
  tab = open_project(it.project)
  stations = it.survey.stations
  expect tab.count(css(".pole")) == stations.size and tab.count(css(".wire")) == stations.size - 1
  expect tab.count(css(".guy")) == stations.sum(one => one.bracing.guys().size)
  expect tab.texts(css(".pole.is-faulty .name"))
    == stations.filter(one => not one.warnings.is_empty()).map(one => pole_name(one.index))

  for station in stations {
    (x, y) = (station.at.x, station.at.y)
    expect tab.count(css("#pole-{station.index}[transform^=\"translate({x} {y})\"]")) == 1
    if station.span is some(span) {
      is_faulty = station.warnings.any(
        one => one is not (:unguyed(_) | :clashing_guys(_) | :misplaced(_) | :refused_service(_, _))
      )
      group = if is_faulty { ".span.is-faulty" } else { ".span:not(.is-faulty)" }
      expect tab.count(css("{group} .wire[d=\"M {span.from.x} {span.from.y} L {x} {y}\"]")) == 1
    }

    for guy in station.bracing.guys() {
      expect tab.count(css(".cable[d=\"M {x} {y} L {guy.anchor.x} {guy.anchor.y}\"]")) == 1
    }
  }

  expect tab.count(css(".boundary.is-needed")) == it.survey.permissions.size
  expect tab.count(css(".boundary.is-refused")) == it.project.job().refusals.size
}

test "the lists show every warning, anchor and parcel of a drawn line" {
  it = sample(u64(each(0..6)))
  tab = open_project(it.project)
  expect tab.texts(css(".warnings li span"))
    == notices(it.survey, it.line, it.limits).map(notice => notice.text)

  staked = stakes(it.survey, it.line, it.site, it.limits)
  expect column(tab, "staking", 9) == staked.map(stake => stake.guys.join(" "))
  expect column(tab, "staking", 10) == staked.map(stake => (stake.warnings + stake.notes).join(" "))

  asked = requests(it.survey, it.line, it.site).sorted_by(request => request.owner[..])
  expect column(tab, "permissions", 2) == asked.map(request => request.parcel)
  expect column(tab, "permissions", 4) == asked.map(request => request.uses.join(" "))
  expect tab.count(css("#permissions input:checked")) == asked.count(request => request.is_refused)
}

test "a line that fills the plan has all its poles and every parcel listed" {
  set_time_limit(120s)
  place = Place.all[each(0..Place.all.size)]
  var line = Line(place.example_line().poles[0].at)
  for band in 0..=18 {
    for step in 0..=28 {
      x = if band % 2 == 0 { step * 50 } else { 1400 - step * 50 }
      _ = line.extend(line.poles.size - 1, Point { x, y: band * 50 })
    }
  }

  tab = open_project(Project().showing(:made_up(place)).with_line(line))
  expect line.poles.size > 540
  expect column(tab, "staking", 1) == List.filled_by(line.poles.size, pole => pole_name(pole))
  expect column(tab, "permissions", 2).sorted()
    == place.site().parcels.map(parcel => parcel.number).sorted()
}
