// Two new farms on opposite sides of a road, so the line has to branch.
import ../geometry { Point, Segment, points }
import ../plan { made_up_plan }
import ../site { Farm, Obstacle, Parcel, Site, Way }

pub const tap = Point { x: 612, y: 102 }

// The route from the tap has only been begun.
pub const route = points([(612, 320), (570, 490)])

pub const ground = Site {
  plan: made_up_plan,
  parcels: [
    Parcel("22-01", "Pruitt", :crops, (380, 42), [(0, 0), (760, 0), (760, 90), (0, 90)]),
    Parcel("22-02", "Dunmore", :woods, (1000, 42), [(760, 0), (1400, 0), (1400, 90), (760, 90)]),
    Parcel("22-03", "Nakamura", :crops, (300, 260), [
      (0, 170), (605, 170), (605, 384), (300, 360), (0, 330),
    ]),
    Parcel("22-04", "Creek Land Trust", :woods, (400, 420), [
      (0, 330), (300, 360), (605, 384), (627, 484), (689, 576), (380, 610), (0, 540),
    ]),
    Parcel("22-05", "Ferris", :yard, (120, 700), [
      (0, 540), (380, 610), (689, 576), (725, 667), (735, 900), (0, 900),
    ]),
    Parcel("22-06", "Baptiste", :yard, (900, 350), [
      (675, 170), (1020, 170), (1000, 400), (693, 456), (675, 376),
    ]),
    Parcel("22-07", "Pruitt", :crops, (1210, 270), [
      (1020, 170), (1400, 170), (1400, 520), (1080, 570), (1000, 400),
    ]),
    Parcel("22-08", "Sorensen", :pasture, (905, 810), [
      (693, 456), (1000, 400), (1080, 570), (1000, 900), (805, 900), (795, 653), (751, 544),
    ]),
    Parcel("22-09", "Yoder", :yard, (1110, 820), [
      (1080, 570), (1400, 520), (1400, 900), (1000, 900),
    ]),
    Parcel("CR-4", "County Roads", :verge, (1250, 154), [
      (0, 90), (1400, 90), (1400, 170), (675, 170), (675, 376), (693, 456), (751, 544), (795, 653),
      (805, 900), (735, 900), (725, 667), (689, 576), (627, 484), (605, 384), (605, 170), (0, 170),
    ]),
  ],
  ways: [
    Way("Ridge Road", :road, 12, points([(0, 130), (1400, 130)])),
    Way("Mill Road", :road, 10, points([
      (640, 130), (640, 270), (640, 380), (660, 470), (720, 560), (760, 660), (770, 900),
    ])),
    Way("the Baptiste driveway", :driveway, 6, points([(640, 270), (750, 270), (794, 256)])),
    Way("the Ferris driveway", :driveway, 6, points([
      (764, 750), (580, 756), (490, 785), (426, 792),
    ])),
    Way("the Yoder driveway", :driveway, 6, points([(1400, 720), (1340, 730), (1306, 760)])),
    Way("Mill Creek", :creek, 9, points([
      (0, 420), (60, 404), (130, 404), (200, 428), (270, 468), (350, 500), (440, 534), (530, 548),
      (620, 540), (700, 520), (780, 492), (860, 476), (930, 486), (1000, 494), (1080, 476),
      (1160, 440), (1230, 400), (1310, 380), (1400, 388),
    ])),
  ],
  obstacles: [
    Obstacle.building("the Baptiste house", 800, 230, 862, 274),
    Obstacle.building("the Ferris house", 354, 770, 420, 816),
    Obstacle.building("the Ferris barn", 210, 690, 296, 742),
    Obstacle.building("the Yoder house", 1240, 762, 1304, 806),
    Obstacle.building("the Yoder barn", 1230, 596, 1320, 648),
    Obstacle.pond("the Sorensen pond", [
      (872, 620), (910, 596), (960, 600), (988, 630), (984, 676), (950, 706), (904, 704),
      (868, 668),
    ]),
  ],
  farms: [
    Farm { name: "Ferris farm", meter: Point { x: 370, y: 700 } },
    Farm { name: "Yoder farm", meter: Point { x: 1180, y: 700 } },
  ],
  existing_line: Segment { from: Point { x: 0, y: 102 }, to: Point { x: 1400, y: 102 } },
}
