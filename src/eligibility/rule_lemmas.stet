// Facts that follow from rules.stet alone, and that the proofs of several modules use. A `part` is
// any selection from a list of items.
import ./parcels { Carton, Goods, Item }
import ./places { Destination }
import ./rules
import ./services { Service }
import ./sides { Sides }

internal proof fn part_is_no_larger(part: [Item], whole: [Item]) {
  require every item: Item { part.count_of(item) <= whole.count_of(item) }
  claim part.size <= whole.size
  claim part.sum(item => rules.known_volume(item)) <= whole.sum(item => rules.known_volume(item))
  claim every item in part {
    any other in whole { identical(item, other) }
  }

  decreases part.size

  if part.last() is some(last) {
    if whole.find_where(item => identical(item, last)) is some(at) {
      part_is_no_larger(part[..part.size - 1], whole.without(at))
    }
  }
}

internal proof fn part_keeps_exemptions(service: Service, part: [Item], whole: [Item]) {
  require every item: Item { part.count_of(item) <= whole.count_of(item) }
  claim every goods: Goods {
    if rules.is_exempt(service, goods, whole) { rules.is_exempt(service, goods, part) }
  } by {
    part_has_no_more_goods(goods, part, whole)
  }
}

proof fn part_has_no_more_goods(goods: Goods, part: [Item], whole: [Item]) {
  require every item: Item { part.count_of(item) <= whole.count_of(item) }
  claim part.sum(item => item.contents.get(goods) else 0)
    <= whole.sum(item => item.contents.get(goods) else 0)
  decreases part.size

  if part.last() is some(last) {
    if whole.find_where(item => identical(item, last)) is some(at) {
      part_has_no_more_goods(goods, part[..part.size - 1], whole.without(at))
    }
  }
}

internal proof fn price_ignores_order(
  service: Service,
  box: Carton,
  items: [Item],
  reordered: [Item],
  destination: Destination,
) {
  require is_permutation(items, reordered)
  claim rules.has_price(service, box, items, destination)
    == rules.has_price(service, box, reordered, destination)
  claim rules.price(service, box, items, destination)
    == rules.price(service, box, reordered, destination)
}

internal proof fn no_larger_has_no_more_volume(a: Sides, b: Sides) {
  require rules.is_no_larger(a, b)
  claim rules.volume(a) <= rules.volume(b)
}
