import ../helpers { at, line_through, square_site }
import ../limits { Limits }
import ../site { Parcel }

test "a parcel that only a guy passes over says so" {
  corner = Parcel("D", "Dean", :crops, (315, 390), [(310, 380), (320, 380), (315, 402)])
  site = Site { ..square_site, parcels: [corner] }
  line = line_through([(100, 400), (300, 400)])
  expect requests(Survey(line, site, Limits {}), line, site).map(it => (it.owner, it.uses))
    == [("Dean", ["Guy overhead from P1"])]
}

test "each kind of use is worded for one and for several" {
  var line = line_through([(100, 400), (300, 400), (500, 400)])
  expect line.extend(1, at(300, 200)) == 3
  one = Permission {
    parcel: 0,
    poles: [0],
    anchors: [1],
    spans: [2],
    guys_overhead: [3],
    services: ["A"],
  }

  expect uses_of(one, line)
    == ["Pole Tap", "Anchor for P1", "Span P1–P2", "Guy overhead from P3", "Service to A"]
  many = Permission {
    parcel: 0,
    poles: [1, 2],
    anchors: [0, 3, 3],
    spans: [1, 3],
    guys_overhead: [0, 2],
    services: ["B", "A"],
  }

  expect uses_of(many, line) == [
    "Poles P1, P2",
    "Anchors for Tap, P3 (2)",
    "Spans Tap–P1, P1–P3",
    "Guys overhead from Tap, P2",
    "Services to B, A",
  ]
}
