import ./parcels { Grams }
import ./samples { carton, ground, item, parcel }
import ./sides { Millimeters }

fn by_size(a: Millimeters, b: Millimeters, c: Millimeters) -> Verdict {
  check(ground(), parcel(carton(a, b, c), [item("book", 500)]))
}

test by_size {
  600, 400, 200  => :standard
  200, 600, 400  => :standard
  10, 140, 90    => :standard
  9, 140, 90     => :refused([:too_small(Sides(140, 90, 10))])
  601, 400, 200  => :oversize([:too_large(Sides(600, 400, 300))])
  600, 400, 201  => :oversize([:girth_too_large(1202, 1200)])
  400, 1500, 350 => :oversize([:too_large(Sides(600, 400, 300)), :girth_too_large(1500, 1200)])
  400, 1500, 351 => :refused([:length_plus_girth_too_large(3002, 3000)])
  100, 100, 1501 => :refused([:too_long(1501, 1500)])
}

test "with no oversize limits, the standard ones refuse a parcel" {
  service = Service { ..ground(), oversize: none }
  expect check(service, parcel(carton(601, 100, 100), [item("rod", 1)]))
    == :refused([:too_large(Sides(600, 400, 300))])
}

test "a standard parcel needn't meet the oversize limits" {
  service = Service { ..ground(), oversize: SizeLimits { max_girth: 100 } }
  expect check(service, parcel(carton(300, 200, 100), [item("book", 1)])) == :standard
}

fn by_weight(box_grams: Grams, max_load_grams: Grams?) -> Verdict {
  box = Carton { ..carton(300, 200, 100), grams: box_grams, max_load_grams }
  check(ground(), parcel(box, [item("a", 10_000), item("b", 9_000)]))
}

test by_weight {
  1000, 19_000 => :standard
  1001, none   => :refused([:too_heavy(20_001, 20_000)])
  1000, 18_999 => :refused([:box_overloaded(19_000, 18_999)])
}
