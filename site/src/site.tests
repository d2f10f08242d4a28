import ./helpers { at, square_site }

test "nothing is set within three feet of a road or a driveway" {
  expect square_site.obstruction_at(at(300, 600)) == "Main Road"
  expect square_site.obstruction_at(at(300, 585)) == "Main Road"
  expect square_site.obstruction_at(at(300, 584)) is none
  expect square_site.obstruction_at(at(1209, 400)) == "the driveway"
  expect square_site.obstruction_at(at(1210, 400)) is none
}

test "nothing is set in a building" {
  expect square_site.obstruction_at(at(720, 120)) == "the barn"
}

test "a guy can't pass over a driveway or a building, though both its ends are clear" {
  over_driveway = Segment { from: at(1185, 400), to: at(1215, 400) }
  expect square_site.obstruction_along(over_driveway) == "the driveway"
  expect square_site.obstruction_along(Segment { from: at(690, 115), to: at(715, 90) })
    == "the barn"
  expect square_site.obstruction_along(Segment { from: at(680, 115), to: at(705, 90) }) is none
}

test "a parcel's area is given in acres" {
  expect square_site.parcels[0].acres().to_fixed(2) == "10.33"
}
