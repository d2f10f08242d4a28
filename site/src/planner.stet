// The page's state.
import ./limits { Limits }
import ./place { Place }
import ./survey { Survey }

pub var place = Place.quarry_lane

pub live limits = Limits {}
pub live site = @place.site()
pub live line = @place.example_line()
pub live survey = Survey(@line, @site, @limits)
