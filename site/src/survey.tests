import ./geometry { East, South }
import ./helpers { at, line_through, quarry_line, square_site, staked }
import ./line { pole_name }
import ./place { Place }
import ./samples { crowded_line }
import ./second_methods { gap }
import ./site { Parcel }
import ./wording { warning_text }

fn survey_of(pairs: [(East, South)]) -> Survey {
  Survey(line_through(pairs), square_site, Limits {})
}

fn parcels(survey: Survey) -> List<Size> { survey.permissions.map(it => it.parcel) }

test "a lone tap needs no guy, and reaches no farm" {
  survey = survey_of([(100, 400)])
  expect survey.stations.all(it => it.bracing.guys().is_empty())
  expect survey.warning_count() == 1 and parcels(survey) == [0]
}

test "a parcel with many things on it is listed once, with all of them" {
  expect survey_of([(100, 400), (250, 400), (400, 400)]).permissions == [
    Permission {
      parcel: 0,
      poles: [0, 1, 2],
      anchors: [0, 2],
      spans: [1, 2],
      guys_overhead: [],
      services: [],
    },
  ]
}

test "an anchor alone puts a parcel on the list" {
  expect parcels(survey_of([(300, 400), (469, 400)])) == [0]
  expect survey_of([(300, 400), (470, 400)]).permissions[1]
    == Permission { parcel: 1, poles: [], anchors: [1], spans: [], guys_overhead: [], services: [] }
}

test "a span alone puts a parcel on the list, and an owner of two parcels counts once" {
  survey = survey_of([(400, 400), (1100, 400)])
  expect parcels(survey) == [0, 1, 2] and survey.owners(square_site).size == 2
  expect survey.permissions[1]
    == Permission { parcel: 1, poles: [], anchors: [], spans: [1], guys_overhead: [], services: [] }
}

test "a pole on a boundary needs both parcels" {
  survey = survey_of([(500, 200), (500, 300), (500, 400)])
  expect survey.permissions.map(it => it.poles.has(1)) == [true, true]
}

test "the nearest pole within 45 feet of the meter serves the farm" {
  expect survey_of([(400, 300), (554, 300)]).services[0].pole is none
  expect survey_of([(400, 300), (555, 300)]).services[0].pole == 1
  expect survey_of([(400, 300), (560, 300), (620, 300)]).services[0].pole == 2
  expect survey_of([(400, 300), (580, 300), (640, 300)]).services[0].pole == 1
}

test "a guy that only clips a parcel's corner still needs its owner's permission" {
  corner = Parcel("D", "Dean", :crops, (315, 390), [(310, 380), (320, 380), (315, 402)])
  site = Site { ..square_site, parcels: [corner] }
  expect Survey(line_through([(100, 400), (300, 400)]), site, Limits {}).permissions == [
    Permission { parcel: 0, poles: [], anchors: [], spans: [], guys_overhead: [1], services: [] },
  ]
}

// Rounding an anchor to whole feet turns its guy a little, and that leaves some of a hard pull.
test "a lead is passed over if its guy would leave too much of the pull on the pole" {
  limits = Limits { circuit: :three_phase, wire_tension: 3000, pole_limit: 100, guy_rating: 50_000 }
  survey = Survey(quarry_line([(340, 320, 0)]), Place.quarry_lane.site(), limits)
  expect survey.stations[1].bracing.guys().map(guy => guy.anchor) == [staked(372, 335)]
}

// The other poles that have a guy within five feet of one of this pole's.
fn rivals(survey: Survey, station: Station) -> List<Size> {
  survey.stations
    .filter(other => {
      other.index != station.index and other.bracing.guys().any(theirs => {
        station.bracing.guys().any(guy => gap(guy.path(), theirs.path()) <= 5.0)
      })
    })
    .map(other => other.index)
}

test "a pole whose guy is near others' has one warning, which names the first of them" (seed: u64) {
  line = crowded_line(seed, at(100, 200))
  survey = Survey(line, square_site, Limits {})
  for station in survey.stations {
    expected = rivals(survey, station)
      .map(other => "{pole_name(station.index)}'s guy runs into {pole_name(other)}'s.")
    texts = station.warnings.map(it => warning_text(it, station, line, Limits {}))
    expect texts.filter(text => text.contains("guy runs into")) == expected[..min(expected.size, 1)]
  }
}

test "the crowded lines have guys that meet one other pole's, and two" {
  surveys = List.filled_by(60, seed => {
    Survey(crowded_line(u64(seed), at(100, 200)), square_site, Limits {})
  })

  counts = surveys.flat_map(survey => survey.stations.map(station => rivals(survey, station).size))
  expect counts.has(1) and counts.has(2)
}
