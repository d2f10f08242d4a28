// The land under the line: parcels, roads, water and buildings.
import ../geometry { Point, Segment }
import ../planner
import ../site { Obstacle, Parcel, Way, WayKind, service_reach }
import ./camera
import ./label_room { Rooms }
import ./shapes { outline_path, pinned, pinned_along, segments_path }

// The centers and radii of the trees in one tile of a wood.
const trees = [
  (18, 18, 14), (42, 30, 10), (84, 20, 16), (22, 70, 11), (62, 68, 17), (88, 86, 11), (36, 92, 8),
  (98, 54, 8),
]

// Most steps of a drag leave these as they were, and the land then isn't drawn again.
live needed = planner.survey.permissions.map(permission => Int(permission.parcel))
live services = planner.survey.services

pub view Scenery() {
  <Textures/>
  <g clip-path="url(#plan-edge)">
    // This shows wherever no parcel covers it. A made-up site has no gaps.
    if planner.choice is :opened(_) {
      <rect class="unmapped" width={planner.plan.width} height={planner.plan.height}/>
    }
    for parcel in planner.site.parcels {
      <g class="ground {parcel.cover.name}">
        <path class="soil" d={outline_path(parcel.region.outline)}/>
        <path class="texture" d={outline_path(parcel.region.outline)}/>
      </g>
    }
    for index, parcel in planner.site.parcels {
      <Boundary parcel={parcel} is_needed={@needed.has(index)}/>
    }
    for kind in [WayKind.creek, :driveway, :road] { <Ways kind={kind}/> }
    for i, obstacle in planner.site.obstacles key i { <Structure obstacle={obstacle}/> }
    <path class="existing-line" d={segments_path([planner.site.existing_line])}/>
  </g>
  for i, service in @services key i {
    meter = service.farm.meter
    <circle
      class="service-area"
      class.is-served={service.pole is not none}
      cx={meter.x}
      cy={meter.y}
      r={service_reach}
    />
    <g transform={pinned(meter, camera.marker_scale)}>
      <path class="meter" d="M 1.5 -8 L -5 1.5 H -0.5 L -1.5 8 L 5 -1.5 H 0.5 Z"/>
    </g>
  }
  for index, parcel in planner.site.parcels {
    if parcel.label_at is some(at) {
      <ParcelLabel parcel={parcel} at={at} is_needed={@needed.has(index)}/>
    } else {
      <FittedLabel parcel={parcel} is_needed={@needed.has(index)}/>
    }
  }
}

view Textures() {
  <defs>
    <clipPath id="plan-edge">
      <rect width={planner.plan.width} height={planner.plan.height}/>
    </clipPath>
    <pattern
      id="rows"
      width="12"
      height="12"
      patternUnits="userSpaceOnUse"
      patternTransform="rotate(4)"
    >
      <path class="furrow" d="M 6 0 V 12"/>
    </pattern>
    <pattern id="tufts" width="84" height="70" patternUnits="userSpaceOnUse">
      <path
        class="tuft"
        d="M 16 22 l -3 -5 m 3 5 v -7 m 0 7 l 3 -5 M 58 56 l -3 -5 m 3 5 v -7 m 0 7 l 3 -5"
      />
    </pattern>
    <pattern
      id="trees"
      width="110"
      height="104"
      patternUnits="userSpaceOnUse"
      patternTransform="rotate(17)"
    >
      for (x, y, radius) in trees key x {
        <circle class="tree" cx={x} cy={y} r={radius}/>
      }
    </pattern>
    <pattern
      id="hatch"
      width="14"
      height="14"
      patternUnits="userSpaceOnUse"
      patternTransform="rotate(45)"
    >
      <path class="hatch" d="M 7 0 V 14"/>
    </pattern>
    <pattern
      id="unmapped"
      width="8"
      height="8"
      patternUnits="userSpaceOnUse"
      patternTransform="scale({camera.marker_scale}) rotate(45)"
    >
      <rect class="void" width="8" height="8"/>
      <path class="mesh" d="M 4 0 V 8 M 0 4 H 8"/>
    </pattern>
  </defs>
}

view Boundary(parcel: Parcel, is_needed: Bool) {
  <path
    class="boundary"
    class.is-needed={is_needed}
    class.is-refused={parcel.is_refused}
    d={outline_path(parcel.region.outline)}
  />
}

// All the edges are drawn before any surface, so that ways of a kind join cleanly.
view Ways(kind: WayKind) {
  live ways = planner.site.ways.filter(way => way.kind == kind)

  <g class="way {kind.name}">
    for i, way in @ways key i {
      <path class="edge" d={segments_path(way.stretches)} stroke-width={way.half_width * 2}/>
    }
    for i, way in @ways key i {
      <path
        class="surface"
        d={segments_path(way.stretches)}
        stroke-width={max(way.half_width * 2 - 3, 1)}
      />
    }
    for i, way in @ways key i {
      if kind == :road {
        <text class="way-name" transform={pinned_along(name_place(way), 1.0)}>{way.name}</text>
      }
    }
  </g>
}

// A road's name goes on the last part of its longest stretch.
fn name_place(way: Way) -> Segment {
  longest = way.stretches.max_by(it => it.length()) else panic("a way has a stretch")
  Segment { from: longest.middle(), to: longest.to }
}

view Structure(obstacle: Obstacle) {
  live corners = obstacle.region.outline

  <path class="{obstacle.kind.name}" d={outline_path(@corners)}/>

  // The shade would stick out of an outline that bends inward, whose diagonals don't cross.
  if obstacle.kind == :building
      and @corners is [a, b, c, d]
      and (Segment { from: a, to: c }).crosses(Segment { from: b, to: d }) {
    <path class="roof-shade" d={outline_path([midway(a, d), midway(b, c), c, d])}/>
  }
}

fn midway(from: Point, to: Point) -> Point { Segment { from, to }.middle() }

view ParcelLabel(parcel: Parcel, at: Point, is_needed: Bool) {
  <g class="parcel-label" class.is-needed={is_needed} transform={pinned(at, camera.marker_scale)}>
    if parcel.cover == :verge {
      <text class="verge-owner" transform="rotate({if is_tall(parcel, at) { -90 } else { 0 }})">
        {parcel.owner}
      </text>
    } else {
      <text class="owner">{parcel.owner}</text>
      <text class="parcel-number" y="14">{parcel.number}</text>
    }
  </g>
}

fn is_tall(parcel: Parcel, label_at: Point) -> Bool {
  parcel.region.outline.all(corner => (corner.x - label_at.x).abs() < 100)
}

// This shrinks to stay within its parcel, and grows back as the map is zoomed.
view FittedLabel(parcel: Parcel, is_needed: Bool) {
  live width = max(pixels_for(parcel.owner, 15.0), pixels_for(parcel.number, 10.0)) + 6.0
  live rooms = Rooms(parcel.region.outline, @width, 36.0)
  live room = @rooms.at(camera.marker_scale)

  <g
    class="parcel-label"
    class.is-needed={is_needed}
    transform="translate({@room.x} {@room.y}) rotate({@room.degrees}) scale({@room.scale})"
  >
    <text class="owner" y="-6">{parcel.owner}</text>
    <text class="parcel-number" y="8">{parcel.number}</text>
  </g>
}

// A generous guess at how wide some text is, in a font of this size.
fn pixels_for(text: Str, font_size: F64) -> F64 {
  var ems = 0.0
  for letter in text.chars {
    ems += match letter {
      'm' | 'w' | 'M' | 'W' => 1.1
      ' ' | 'a'..='z' => 0.62
      '!'..='~' => 0.85
      else => 1.1
    }
  }

  ems * font_size
}
