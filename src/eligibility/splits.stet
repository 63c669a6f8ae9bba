// Divides items among as few parcels as a quick search can find.
import ./groups { Group, Job, Packed }
import ./parcels { Item, max_items }
import ./rule_lemmas { part_is_no_larger }
import ./rules
import ./services { Service }

// First fit does best when the hardest items go first. Which those are depends on the limit that's
// in the way, so each is tried.
type Order = bulkiest | heaviest | most_restricted

// Each item is in the new parcels as many times as it's in the list, and nothing else is.
pub spec fn has_same_items(split: [Packed], items: [Item]) -> Bool {
  every item: Item {
    split.sum(packed => packed.parcel.items.count_of(item)) == items.count_of(item)
  }
}

internal spec fn is_sound_split(split: [Packed], job: Job, items: [Item]) -> Bool {
  has_same_items(split, items) and every packed in split { packed.is_sound(job) }
}

// The order of preference that README.md gives.
spec fn is_preferred(a: [Packed], b: [Packed]) -> Bool {
  if a.size != b.size { return a.size < b.size }
  if oversize_count(a) != oversize_count(b) { return oversize_count(a) < oversize_count(b) }
  outer_volume(a) < outer_volume(b)
}

spec fn oversize_count(split: [Packed]) -> Int { split.count(packed => packed.is_oversize) }

spec fn outer_volume(split: [Packed]) -> Int {
  split.sum(packed => rules.volume(packed.parcel.box.sides))
}

spec fn copies(groups: [Group], item: Item) -> Int {
  groups.sum(group => group.items.count_of(item))
}

// Returns one parcel if a change of box is enough. Returns none only if some item can't be sent
// even by itself.
internal fn best_split(job: Job, items: [Item]) -> List<Packed>? {
  proved require job.could_have_held(items)
  claim never panics
  claim if result is some(split) { is_sound_split(split, job, items) }
  claim (result is not none) == items.all(item => job.can_send_alone(item))
  claim if job.can_send_together(items) {
    result is some(split) and split.size == min(items.size, 1)
  }

  claim if result is some(split) {
    every order in Order.all {
      if order.split(job, items) returns some(other) { not is_preferred(other, split) }
    }
  }

  var best: List<Packed>? = none
  for at, order in Order.all {
    invariant every tried in Order.all[..at] {
      best is some(known)
        and if tried.split(job, items) returns some(other) { not is_preferred(other, known) }
    }

    split = try order.split(job, items)
    if best is not some(known) or cost(split) < cost(known) { best = split }
  }

  best
}

fn Order.split(self, job: Job, items: [Item]) -> List<Packed>? {
  proved require job.could_have_held(items)
  claim never panics
  claim if result is some(split) { is_sound_split(split, job, items) }
  claim (result is not none) == items.all(item => job.can_send_alone(item))
  claim if job.can_send_together(items) {
    result is some(split) and split.size == min(items.size, 1)
  }

  sorted = items.sorted_by(item => -@difficulty(job.service, item))
  proof order_is_irrelevant(job, items, sorted)
  first_fit(job, sorted)
}

fn first_fit(job: Job, items: [Item]) -> List<Packed>? {
  proved require job.could_have_held(items)
  claim never panics
  claim if result is some(split) { is_sound_split(split, job, items) }
  claim (result is not none) == items.all(item => job.can_send_alone(item))
  claim if job.can_send_together(items) {
    result is some(split) and split.size == min(items.size, 1)
  }

  var groups = List<Group>()
  for at, item in items {
    // Each group could be sent as it is, and together they hold just the items taken so far.
    invariant every group in groups { group.is_sound(job) }
    invariant every other: Item { copies(groups, other) == items[..at].count_of(other) }
    invariant if job.can_send_together(items) {
      groups.size == min(at, 1) and every group in groups { identical(group.items, items[..at]) }
    }

    proof fewer_can_go_together(job, items, at + 1)
    prove every group in groups { group.items.size <= at } by {
      group_is_part(groups, group, job, items[..at])
    }

    if not add_to_first(edit groups, job, item) { groups.push(try Group.start(job, item)) }
  }

  prove every group in groups { job.could_have_held(group.items) } by {
    group_is_part(groups, group, job, items)
  }

  groups.map(group => group.packed(job))
}

fn add_to_first(edit groups: [Group], job: Job, item: Item) -> Bool {
  proved require every group in groups { group.is_sound(job) and group.items.size < max_items }
  claim never panics
  claim every group in groups { group.is_sound(job) }
  claim if result { job.can_send_alone(item) }
  claim if any group in old groups { job.can_send_together(group.items + [item]) } { result }
  claim if groups.size == 1 and result {
    identical(groups[0].items, (old groups)[0].items + [item])
  }

  claim every other: Item {
    copies(groups, other)
      == copies(old groups, other) + if result { [item].count_of(other) } else { 0 }
  }

  for edit group in groups {
    if group.add(job, item) { return true }
  }

  false
}

// Returns none if no order gets all the items into one parcel.
internal fn one_parcel(job: Job, items: [Item]) -> Packed? {
  proved require not items.is_empty(), job.could_have_held(items)
  claim never panics
  claim if result is some(packed) {
    packed.is_sound(job) and is_permutation(packed.parcel.items, items)
  }

  claim if items.size == 1 and job.can_send_alone(items[0]) { result is not none }

  for order in Order.all {
    sorted = items.sorted_by(item => -order.difficulty(job.service, item))
    if pack_together(job, sorted) is some(packed) { return packed }
  }

  none
}

fn pack_together(job: Job, items: [Item]) -> Packed? {
  proved require not items.is_empty(), job.could_have_held(items)
  claim never panics
  claim if result is some(packed) {
    packed.is_sound(job) and identical(packed.parcel.items, items)
  }

  claim if items.size == 1 and job.can_send_alone(items[0]) { result is not none }

  var group = try Group.start(job, items[0])
  for at in 1..items.size {
    invariant group.is_sound(job) and identical(group.items, items[..at])

    if not group.add(job, items[at]) { return none }
  }

  group.packed(job)
}

fn Order.difficulty(self, service: Service, item: Item) -> Int {
  match self {
    :bulkiest => item.known_volume()
    :heaviest => item.grams
    :most_restricted => largest_share(service, item)
  }
}

// Returns the most that the item uses of any one allowance, in billionths.
fn largest_share(service: Service, item: Item) -> Int {
  var largest = 0
  for goods, amount in item.contents {
    limit = service.carries.get(goods)?.max_per_parcel else continue
    largest = max(largest, amount * 1_000_000_000 / limit)
  }

  largest
}

// Fewer parcels are better, then fewer oversize ones, and then smaller boxes.
fn cost(split: [Packed]) -> (Int, Int, i128) {
  claim result.0 == split.size and result.1 == oversize_count(split)
  claim result.2 == outer_volume(split)

  oversize = split.count(packed => packed.is_oversize)
  (split.size, oversize, split.sum(packed => i128(packed.parcel.box.sides.volume())))
}

proof fn group_is_part(groups: [Group], group: Group, job: Job, items: [Item]) {
  require any each in groups { identical(each, group) }
  require every item: Item { copies(groups, item) == items.count_of(item) }
  claim group.items.size <= items.size
  claim if job.could_have_held(items) { job.could_have_held(group.items) }

  part_is_no_larger(group.items, items)
}

proof fn fewer_can_go_together(job: Job, items: [Item], count: Int) {
  require 0 <= count <= items.size
  claim if job.can_send_together(items) { job.can_send_together(items[..count]) }
}

proof fn order_is_irrelevant(job: Job, items: [Item], reordered: [Item]) {
  require is_permutation(items, reordered)
  claim if job.can_send_together(items) { job.can_send_together(reordered) }
}
