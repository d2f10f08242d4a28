import ../geometry { East, South }
import ../helpers { line_through, square_site }
import ../limits { Limits, Strength }

// How the bracing of a one-span line's end is said to change when it's moved.
fn end_moved(from: (East, South), to: (East, South), guy_rating: Strength = 4000) -> List<Text> {
  surveys = [from, to].map(end => {
    Survey(line_through([(300, 400), end]), square_site, Limits { guy_rating })
  })

  Effects(surveys[0], surveys[1], square_site).poles.map(effect => effect.bracing)
}

test "a move is reported if it changes a pole's bracing, though the pull is the same" {
  expect end_moved((400, 400), (410, 400)) == []
  expect end_moved((400, 400), (480, 400)) == ["guyed on Bell land"]
  expect end_moved((400, 400), (480, 400), guy_rating: 2000) == ["two guys on Bell land"]
  expect end_moved((300, 500), (300, 580)) == ["can't be guyed"]
}
