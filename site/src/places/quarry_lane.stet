// One new farm, up a lane that bends twice.
import ../geometry { Point, Segment, points }
import ../plan { made_up_plan }
import ../site { Farm, Obstacle, Parcel, Site, Way }

pub const tap = Point { x: 142, y: 672 }

// The first try at a route, from the tap. P2 is on the inside of a bend, where it can't be guyed.
pub const route = points([(360, 672), (556, 664), (720, 528), (872, 430), (1060, 380), (1190, 185)])

pub const ground = Site {
  plan: made_up_plan,
  parcels: [
    Parcel("14-01", "Dunmore", :woods, (65, 420), [(0, 0), (130, 0), (130, 900), (0, 900)]),
    Parcel("14-02", "Okafor", :crops, (410, 170), [(210, 0), (620, 0), (590, 330), (210, 360)]),
    Parcel("14-03", "Alvarez", :yard, (400, 425), [
      (210, 360), (590, 330), (606, 612), (546, 647), (476, 660), (210, 660),
    ]),
    Parcel("14-04", "Lindqvist", :pasture, (765, 310), [
      (620, 0), (960, 0), (937, 410), (847, 423), (767, 467), (606, 612), (590, 330),
    ]),
    Parcel("14-05", "Hollis", :yard, (1290, 335), [(960, 0), (1400, 0), (1400, 410), (937, 410)]),
    Parcel("14-06", "Brandt", :crops, (450, 820), [
      (210, 740), (484, 740), (574, 723), (654, 678), (720, 900), (210, 900),
    ]),
    Parcel("14-07", "Whitaker", :woods, (880, 700), [
      (654, 678), (813, 533), (873, 501), (943, 490), (1040, 490), (1060, 900), (720, 900),
    ]),
    Parcel("14-08", "Alvarez", :crops, (1225, 680), [
      (1040, 490), (1400, 490), (1400, 900), (1060, 900),
    ]),
    Parcel("CR-12", "County Roads", :verge, (1290, 473), [
      (210, 660), (476, 660), (546, 647), (606, 612), (767, 467), (847, 423), (937, 410),
      (1400, 410), (1400, 490), (943, 490), (873, 501), (813, 533), (654, 678), (574, 723),
      (484, 740), (210, 740),
    ]),
    Parcel("SR-9", "State Highways", :verge, (197, 470), [
      (130, 0), (210, 0), (210, 900), (130, 900),
    ]),
  ],
  ways: [
    Way("Route 9", :road, 13, points([(170, 900), (170, 0)])),
    Way("Quarry Lane", :road, 11, points([
      (170, 700), (480, 700), (560, 685), (630, 645), (790, 500), (860, 462), (940, 450),
      (1400, 450),
    ])),
    Way("the Alvarez driveway", :driveway, 6, points([
      (450, 700), (450, 580), (435, 545), (400, 530),
    ])),
    Way("the Hollis driveway", :driveway, 6, points([
      (1150, 450), (1150, 350), (1185, 280), (1250, 245),
    ])),
  ],
  obstacles: [
    Obstacle.building("the Alvarez house", 330, 508, 394, 552),
    Obstacle.building("the Alvarez shed", 270, 570, 300, 594),
    Obstacle.building("the Hollis house", 1256, 214, 1324, 262),
    Obstacle.building("the Hollis barn", 1050, 100, 1134, 152),
    Obstacle.pond("the Lindqvist pond", [
      (720, 130), (760, 104), (815, 98), (858, 120), (870, 158), (846, 192), (800, 200),
      (765, 216), (725, 204), (706, 168),
    ]),
  ],
  farms: [Farm { name: "Hollis farm", meter: Point { x: 1226, y: 176 } }],
  existing_line: Segment { from: Point { x: 142, y: 0 }, to: Point { x: 142, y: 900 } },
}
