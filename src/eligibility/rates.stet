// What a service charges, as its carrier publishes it.
import json { Json }
import ./parcels { Goods, Grams }
import ./places { Country }

pub type Pence = Int where 0 <= it <= 1_000_000_000
pub type Divisor = Int where 1 <= it <= 1_000_000_000

pub data RateCard is Json {
  countries: List<Country>,
  bands: List<Band>,
  // A parcel is charged for at least a gram for each this many cubic millimeters.
  volumetric_divisor: Divisor? = none,
  // Each surcharge that applies is added once for the parcel.
  oversize_surcharge: Pence = 0,
  goods_surcharges: Map<Goods, Pence> = Map(),
}
  where bands.size > 0, "a card needs at least one band",
    every at in 1..bands.size { bands[at - 1].up_to_grams < bands[at].up_to_grams },
    "each band must go up to more grams than the one before it"

pub data Band is Json { up_to_grams: Grams, price: Pence }
