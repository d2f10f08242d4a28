// A site may have thousands of triangles and stretches. They're kept in small bundles, each with a
// box round it, so that a question about one spot can pass over nearly all of them.
import ./bundle_proofs { a_near_point_is_in_bounds }
import ./geometry { East, Point, Segment, South, Triangle }

const bundle_size = 20

// An upright rectangle, edges included.
pub data Bounds { left: East, top: South, right: East, bottom: South }

pub trait Bounded { bounds(self) -> Bounds }

pub Point is Bounded {
  fn bounds(self) -> Bounds { Bounds { left: @x, top: @y, right: @x, bottom: @y } }
}

pub Segment is Bounded {
  fn bounds(self) -> Bounds { @from.bounds().joined(@to.bounds()) }
}

pub Triangle is Bounded {
  fn bounds(self) -> Bounds { @a.bounds().joined(@b.bounds()).joined(@c.bounds()) }
}

fn Bounds.joined(self, other: Bounds) -> Bounds {
  Bounds {
    left: min(@left, other.left),
    top: min(@top, other.top),
    right: max(@right, other.right),
    bottom: max(@bottom, other.bottom),
  }
}

pub spec fn Bounds.holds(self, other: Bounds) -> Bool {
  @left <= other.left and @top <= other.top and other.right <= @right and other.bottom <= @bottom
}

// This is false if one is wholly more than `reach` feet to any side of the other.
pub fn Bounds.meets(self, other: Bounds, reach: u8) -> Bool {
  @left <= other.right + reach
    and other.left <= @right + reach
    and @top <= other.bottom + reach
    and other.top <= @bottom + reach
}

pub type Bundle<T: Bounded> { pub readonly bounds: Bounds, pub readonly items: List<T> }
  claim every item in @items { @bounds.holds(item.bounds()) }

// The bundles have these items, and no others.
pub spec fn are_bundled<T: Bounded + Equal>(items: [T], bundles: [Bundle<T>]) -> Bool {
  (every item in items { bundles.any(bundle => bundle.items.has(item)) })
    and every bundle in bundles { bundle.items.all(item => items.has(item)) }
}

// Items that follow one another are mostly close together.
pub fn bundled<T: Bounded + Equal + Copy>(items: [T]) -> List<Bundle<T>> {
  claim are_bundled(items, result)

  var bundles = List<Bundle<T>>(), done = 0
  while done < items.size {
    invariant 0 <= done <= items.size and are_bundled(items[..done], bundles)

    run = items[done..min(done + bundle_size, items.size)]
    var bounds = run[0].bounds()
    for item in run { bounds = bounds.joined(item.bounds()) }
    bundles.push(Bundle { bounds, items: run })
    done += run.size
  }

  bundles
}

// Whether any of the segments is within `reach` feet of a point.
pub fn any_is_near(bundles: [Bundle<Segment>], point: Point, reach: u8) -> Bool {
  claim result == bundles.any(bundle => bundle.items.any(it => it.is_near(point, reach)))

  spot = point.bounds()
  prove every bundle in bundles {
    every it in bundle.items {
      if it.is_near(point, reach) { bundle.bounds.meets(spot, reach) }
    }
  } by {
    if it.is_near(point, reach) { a_near_point_is_in_bounds(it, point, reach) }
  }

  bundles.any(bundle => {
    bundle.bounds.meets(spot, reach) and bundle.items.any(it => it.is_near(point, reach))
  })
}

// Whether any of the segments comes within `reach` feet of a wire.
pub fn any_passes_near(bundles: [Bundle<Segment>], wire: Segment, reach: u8) -> Bool {
  claim result == bundles.any(bundle => bundle.items.any(it => it.passes_near(wire, reach)))

  extent = wire.bounds()
  bundles.any(bundle => {
    bundle.bounds.meets(extent, reach) and bundle.items.any(it => it.passes_near(wire, reach))
  })
}
