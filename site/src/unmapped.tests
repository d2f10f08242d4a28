// Ground that's in no parcel.
import test_tabs { css }
import ./geometry { East, Segment, South }
import ./helpers { Click, at, gappy_site, line_through }
import ./limits { Limits }
import ./page_helpers { add_poles, drag, has_dot, open_cedar_road, row, warnings }
import ./place { Place }
import ./sheet/staking_list { Stake, stakes }
import ./site { Parcel, Site }
import ./survey { Survey }

fn last_stake(pairs: [(East, South)], limits: Limits = Limits {}) -> Stake {
  line = line_through(pairs)
  stakes(Survey(line, gappy_site, limits), line, gappy_site, limits)[pairs.size - 1]
}

test "a pole, its anchor and its span each get a warning as they leave the last parcel" {
  ends = [470, 471, 505, 506].map(x => last_stake([(300, 400), (East(x), 400)]))
  (pole, anchor) = ("P1 stands on unmapped land.", "P1's anchor is on unmapped land.")
  expect ends.map(it => it.warnings)
    == [[], [anchor], [pole, anchor], [pole, anchor, "Span Tap–P1 passes over unmapped land."]]
  expect ends.map(it => it.land) == ["Cole", "Cole", "unmapped", "unmapped"]
  expect ends[1].guys == ["30 ft at 090° (501 east, 500 north), on unmapped land"]
}

test "a pole with two anchors on unmapped land gets one warning" {
  end = last_stake([(300, 400), (490, 400)], limits: Limits { guy_rating: 2000 })
  expect end.guys.size == 2 and end.warnings == ["P1's anchor is on unmapped land."]
}

test "the tap is warned of like any other pole" {
  expect last_stake([(600, 400)]).warnings == ["Tap stands on unmapped land."]
}

test "a span's slivers are added up, along the span" {
  expect last_stake([(120, 400), (220, 400)]).warnings == []
  expect last_stake([(120, 400), (300, 400)]).warnings.size == 1

  // At 3 in 4, the strip that's 4 ft wide takes just 5 ft to cross.
  expect last_stake([(140, 400), (220, 340)]).warnings == []
  expect last_stake([(140, 400), (220, 339)]).warnings.size == 1
}

test "a span along a boundary is on that parcel, and overlapping parcels don't make up for a gap" {
  expect gappy_site.unmapped_feet(Segment { from: at(200, 100), to: at(200, 300) }) == 0.0
  overlap = Parcel("D", "Dean", :crops, (0, 0), [(0, 0), (190, 0), (190, 900), (0, 900)])
  site = Site { ..gappy_site, parcels: gappy_site.parcels + [overlap] }
  expect site.unmapped_feet(Segment { from: at(100, 400), to: at(300, 400) }) == 6.0
}

test "a made-up site has no unmapped land, and one parcel alone leaves as much as pacing finds" (
  place: Place,
  from: Click,
  to: Click,
) {
  (site, span) = (place.site(), Segment { from: at(from.x, from.y), to: at(to.x, to.y) })
  expect site.unmapped_feet(span) == 0.0
  for parcel in site.parcels {
    found = Site { ..site, parcels: [parcel] }.unmapped_feet(span)
    expect found.is_near(paced_feet_outside(parcel, span), 0.01 * span.length() + 0.001)
  }
}

// This walks the span in small steps, and counts the outline's edges that are east of each.
fn paced_feet_outside(parcel: Parcel, span: Segment) -> F64 {
  (outline, steps) = (parcel.region.outline, 500)
  var outside = 0
  for step in 0..steps {
    // The position is in thousandths of a foot.
    x = 1000 * span.from.x + (span.to.x - span.from.x) * (2 * step + 1)
    y = 1000 * span.from.y + (span.to.y - span.from.y) * (2 * step + 1)
    var (is_inside, is_on_edge) = (false, false)
    for i, a in outline {
      b = outline[(i + 1) % outline.size]
      (ax, ay, bx, by) = (1000 * a.x - x, 1000 * a.y - y, 1000 * b.x - x, 1000 * b.y - y)
      turn = ax * by - ay * bx
      if turn == 0 and ax * bx + ay * by <= 0 { is_on_edge = true }
      if (ay > 0) != (by > 0) and (turn > 0) == (by > 0) { is_inside = not is_inside }
    }

    if not is_inside and not is_on_edge { outside += 1 }
  }

  span.length() * F64(outside) / F64(steps)
}

test "a pole that's moved toward unmapped land gets each warning in turn" with test_tabs {
  unreached = "Reyes farm isn't reached. Put a pole in its ring, within 45 ft of the meter."
  tab = open_cedar_road([])
  add_poles(tab, [(700.0, 350.0), (870.0, 350.0)])
  expect warnings(tab) == [unreached]
  expect row(tab, "staking", 3)[8]
    .starts_with("30 ft at 090° (2150900 east, 640350 north), on O'Neil")
  expect has_dot(tab, 860, 350) and not has_dot(tab, 880, 350)

  (stands, anchor) = ("P2 stands on unmapped land.", "P2's anchor is on unmapped land.")
  tab.press_in("Pole P2", "right")
  expect row(tab, "staking", 3)[8] == "30 ft at 090° (2150901 east, 640350 north), on unmapped land"
  expect warnings(tab) == [unreached, anchor]
  expect tab.texts(css(".last-move li")) == ["P2 1,800 → 1,800 lb, now guyed on unmapped land"]
  drag(tab, (871.0, 650.0), (905.0, 650.0))
  expect row(tab, "staking", 3)[4] == "unmapped" and warnings(tab) == [unreached, stands, anchor]
  expect tab.is_visible("End, on unmapped land") and tab.count(css(".span.is-faulty")) == 0
  tab.press("right")
  expect warnings(tab) == [unreached, stands, anchor, "Span P1–P2 passes over unmapped land."]
  expect tab.count(css(".span.is-faulty")) == 1
}
