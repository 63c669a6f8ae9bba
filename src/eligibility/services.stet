// A shipping service's limits, as its carrier publishes them. A value at a limit is within it.
import json { Json }
import ./parcels { Grams }
import ./sides { Millimeters, Sides }

pub data Service is Json {
  name: Text,
  // These two apply to oversize parcels as well.
  max_grams: Grams? = none,
  min_sides: Sides? = none,
  standard: SizeLimits,
  // A parcel that's too large for `standard` is held to these instead.
  oversize: SizeLimits? = none,
}

// A limit that's none doesn't apply.
pub data SizeLimits is Json {
  max_sides: Sides? = none,
  max_length: Millimeters? = none,
  max_girth: Millimeters? = none,
  max_length_plus_girth: Millimeters? = none,
}
