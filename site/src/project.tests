import ./geometry { Point }
import ./helpers { Edit, edited }

// The text is put together by hand, in the form that earlier versions of the page saved.
test "a save is read just when its line begins at its own site's tap, whichever site is shown" (
  place: Place,
  shown: Place,
  edits: List<Edit>,
  anywhere: Point,
) {
  tap = place.example_line().poles[0].at
  others = Place.all.map(it => it.example_line().poles[0].at)
  for start in others + [anywhere, Point { ..tap, x: tap.x + 1 }, Point { ..tap, y: tap.y + 1 }] {
    line = edited(Line(start), edits)
    jobs = "[[\"{place.name}\",\{\"line\":{json.encode(line)}}]]"
    loaded = read_project("\{\"place\":\"{shown.name}\",\"jobs\":{jobs}}")
    expect loaded?.jobs.get(place)?.line == if start == tap { some(line) } else { none }
  }
}
