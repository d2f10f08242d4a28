import random
import ./helpers { at }
import ./job_file/job_file { read_job }
import ./job_file/largest { Crowding, largest_file }

test "on the largest sites, the bundles give the answers that all the pieces would" {
  site = read_job(largest_file(Crowding.all[each(0..3)])).site
  var rng = random.new(1)
  for _ in 0..40 {
    from = at(rng.below(5000), rng.below(5000))
    wire = Segment { from, to: at(from.x + rng.below(250), from.y + rng.below(250)) }
    for parcel in site.parcels {
      land = parcel.region
      expect land.has(from) == land.triangles.any(it => it.has(from))
      expect land.touches(wire) == land.triangles.any(it => it.touches(wire))
      expect land.clip(wire) == land.triangles.filter_map(it => it.clip(wire))
    }

    for way in site.ways {
      expect way.is_under(wire) == way.stretches.any(it => it.passes_near(wire, u8(way.half_width)))
    }
  }
}
