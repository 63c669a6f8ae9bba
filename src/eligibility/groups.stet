// Builds one new parcel an item at a time, keeping every box that could still be used for it.
import ./layout {
  Block, Layout, has_shape, is_arrangement, volume_of, arrangement_fits_by_volume,
  pair_fits_by_volume,
}
import ./parcels { Carton, Item, Parcel, max_items, total_grams }
import ./rule_lemmas { no_larger_has_no_more_volume }
import ./rules
import ./services { Service }
import ./sides { Sides }
import ./verdicts { box_reasons, is_standard_size, mixing_reasons }

pub data Packed { parcel: Parcel, is_oversize: Bool, fit: Fit }

// How it's known that a parcel's items go into its box.
pub type Fit =
  | as_before            // The box has all the room of the one that they came in.
  | placed(List<Block>)  // It holds a place for each item, in the same order.
  | untried              // It isn't known, because the box is tighter and an item has no sides.

// What stays the same throughout one search.
internal data Job {
  service: read Service,
  boxes: [Carton],
  original_box: read Carton,
  allows_untried: Bool = false,
}

internal spec fn Job.can_send_alone(self, item: Item) -> Bool {
  rules.can_go_alone(@service, item, @boxes, @original_box, @allows_untried)
}

// This is true of the items of the parcel that's being repacked, and of any selection from them.
internal spec fn Job.could_have_held(self, items: [Item]) -> Bool {
  items.size <= max_items and rules.is_large_enough(@original_box, items)
}

internal spec fn Job.can_send_together(self, items: [Item]) -> Bool {
  rules.may_share_a_parcel(@service, items)
    and any box in @boxes { rules.is_obvious_box(@service, box, @original_box, items) }
}

internal type Group { pub readonly items: List<Item>, candidates: List<Candidate> }

// A box with all the room of the original needs no layout.
type Candidate { box: Carton, layout: Layout? }

// The totals of all the items in a box.
data Load { grams: Int, least_volume: i128 }

// The evidence that comes with a parcel is true.
pub spec fn Packed.fits_as_stated(self, original_box: Carton) -> Bool {
  inside = @parcel.box.inside()
  match @fit {
    :as_before => rules.is_no_larger(original_box.inside(), inside)
    :placed(blocks) => is_arrangement(blocks, inside) and are_shaped_like(blocks, @parcel.items)
    :untried => @parcel.items.any(item => item.sides is none)
      and not rules.is_no_larger(original_box.inside(), inside)
      and @parcel.items.sum(item => rules.least_volume(item)) <= rules.volume(inside)
  }
}

// Its box is one of these, and its items are known to go into it.
pub spec fn Packed.is_sure_to_fit(self, boxes: [Carton], original_box: Carton) -> Bool {
  boxes.has(@parcel.box)
    and rules.is_large_enough(@parcel.box, @parcel.items)
    and @fits_as_stated(original_box)
    and @fit is not :untried
}

pub spec fn Packed.has_a_place_for_each_item(self) -> Bool {
  if @fit is :placed(blocks) { blocks.size == @parcel.items.size }
}

// No box that's obvious for its items, by `rules.is_obvious_box`, would have been a better choice.
pub spec fn Packed.beats_obvious_boxes(
  self,
  service: Service,
  boxes: [Carton],
  original_box: Carton,
) -> Bool {
  every box in boxes {
    if rules.is_obvious_box(service, box, original_box, @parcel.items) {
      @fit is not :untried and not rules.is_better_box(service, box, @parcel.box)
    }
  }
}

spec fn are_shaped_like(blocks: [Block], items: [Item]) -> Bool {
  blocks.size == items.size and every at in 0..items.size {
    items[at].sides is some(sides) and has_shape(blocks[at], sides)
  }
}

// This is all that a new parcel needs, apart from the bans, which don't depend on packing.
internal spec fn Packed.is_sound(self, job: Job) -> Bool {
  rules.may_share_a_parcel(job.service, @parcel.items)
    and rules.is_acceptable_box(job.service, @parcel.box, @parcel.items.sum(item => item.grams))
    and job.boxes.has(@parcel.box)
    and @is_oversize == not rules.meets(job.service.standard, @parcel.box.sides)
    and rules.is_large_enough(@parcel.box, @parcel.items)
    and @fits_as_stated(job.original_box)
    and (job.allows_untried or @fit is not :untried)
    and @beats_obvious_boxes(job.service, job.boxes, job.original_box)
}

internal spec fn Group.is_sound(self, job: Job) -> Bool {
  not @items.is_empty()
    and not @candidates.is_empty()
    and @keeps_obvious_boxes(job)
    and rules.may_share_a_parcel(job.service, @items)
    and every candidate in @candidates {
      rules.is_acceptable_box(job.service, candidate.box, @items.sum(item => item.grams))
        and candidate.holds(job, @items)
        and candidate.has_volume_for(@items.sum(item => rules.least_volume(item)))
    }
}

// An obvious box is only dropped once the load is too heavy for it.
spec fn Group.keeps_obvious_boxes(self, job: Job) -> Bool {
  every box in job.boxes {
    if rules.is_obvious_box(job.service, box, job.original_box, @items) {
      any candidate in @candidates { candidate.box == box }
    }
  }
}

spec fn Candidate.holds(self, job: Job, items: [Item]) -> Bool {
  job.boxes.has(@box) and match @layout {
    none => rules.is_no_larger(job.original_box.inside(), @box.inside())
    some(layout) => layout.inside == @box.inside()
      and not rules.is_no_larger(job.original_box.inside(), @box.inside())
      and if items.all(item => item.sides is not none) {
        are_shaped_like(layout.placed, items)
      } else {
        job.allows_untried
      }
      and layout.placed.sum(block => volume_of(block))
        == items.sum(item => rules.known_volume(item))
      and every item in items {
        if item.sides is some(sides) { rules.is_no_larger(sides, layout.inside) }
      }
  }
}

spec fn Candidate.has_volume_for(self, volume: Int) -> Bool {
  if @layout is some(layout) { volume <= rules.volume(layout.inside) }
}

// No box that's still possible is a better choice than this parcel's.
spec fn Group.has_no_better_box(self, job: Job, packed: Packed) -> Bool {
  chosen = packed.parcel.box
  every other in @candidates {
    if other.layout is none or @items.all(item => item.sides is not none) {
      packed.fit is not :untried and not rules.is_better_box(job.service, other.box, chosen)
    } else if packed.fit is :untried {
      rules.volume(other.box.inside()) <= rules.volume(chosen.inside())
    } else {
      true
    }
  }
}

// Returns none if the item can't be sent even by itself.
internal fn Group.start(job: Job, item: Item) -> Group? {
  claim never panics
  claim if result is some(group) { group.is_sound(job) and identical(group.items, [item]) }
  claim if job.can_send_together([item]) { result is not none }
  claim (result is not none) == job.can_send_alone(item)

  // An item by itself is never turned away for its volume, if its sides fit.
  prove every box in job.boxes {
    if item.sides is not some(sides) or rules.is_no_larger(sides, box.inside()) {
      rules.least_volume(item) <= rules.volume(box.inside())
    }
  }

  var group = Group { items: [], candidates: job.boxes.map(box => Candidate(job, box)) }
  if group.add(job, item) { group } else { none }
}

// Returns false, and changes nothing, if the service wouldn't take the larger parcel in any box.
internal fn Group.add(edit self, job: Job, item: Item) -> Bool {
  proved require every candidate in @candidates { candidate.holds(job, @items) }
  proved require @items.size < max_items, @keeps_obvious_boxes(job)
  claim never panics
  claim if result { @is_sound(job) and identical(@items, old @items + [item]) }
  claim if not result { identical(self, old self) }
  claim if result { job.can_send_alone(item) }
  claim if job.can_send_together(old @items + [item]) { result }

  load = Load(@items, item)
  prove every candidate in @candidates {
    if rules.is_obvious_box(job.service, candidate.box, job.original_box, @items + [item]) {
      candidate.can_take(job, item, load)
    }
  } by {
    candidate.takes_what_obviously_fits(job, @items, item, load)
  }

  prove every box in job.boxes {
    if rules.is_obvious_box(job.service, box, job.original_box, @items + [item]) {
      rules.is_obvious_box(job.service, box, job.original_box, @items)
    }
  }

  if not @candidates.any(candidate => candidate.can_take(job, item, load)) { return false }

  @items.push(item)
  if not mixing_reasons(job.service, @items).is_empty() {
    _ = @items.pop()
    return false
  }

  @candidates.retain(candidate => candidate.can_take(job, item, load))
  prove every candidate in @candidates {
    rules.is_acceptable_box(job.service, candidate.box, load.grams)
      and candidate.has_volume_for(load.least_volume)
      and candidate.holds(job, old @items)
  }

  for edit candidate in @candidates {
    candidate.add(item)
    prove candidate.holds(job, @items)
    prove candidate.has_volume_for(load.least_volume)
    prove rules.is_acceptable_box(job.service, candidate.box, load.grams)
  }

  true
}

internal fn Group.packed(self, job: Job) -> Packed {
  proved require @is_sound(job), job.could_have_held(@items)
  claim never panics
  claim result.is_sound(job) and identical(result.parcel.items, @items)
  claim @has_no_better_box(job, result)

  is_measured = @items.all(item => item.sides is not none)
  best = @candidates.min_by(each => each.rank(job, is_measured)) else panic("a group has a box")
  prove rules.is_large_enough(best.box, @items) by { best.is_large_enough(job, @items) }
  Packed {
    parcel: Parcel { box: best.box, items: @items },
    is_oversize: not is_standard_size(job.service, best.box),
    fit: best.fit(is_measured),
  }
}

fn Load.new(items: [Item], next: Item) -> Load {
  proved require items.size < max_items
  claim never panics
  claim result.grams == (items + [next]).sum(item => item.grams)
  claim 0 <= result.grams <= max_items * 1_000_000_000
  claim result.least_volume == (items + [next]).sum(item => rules.least_volume(item))

  Load {
    grams: total_grams(items) + next.grams,
    least_volume: items.sum(item => item.least_volume()) + next.least_volume(),
  }
}

fn Candidate.new(job: Job, box: Carton) -> Candidate {
  claim if job.boxes.has(box) { result.holds(job, []) }

  is_roomy = job.original_box.inside().fits_within(box.inside())
  Candidate { box, layout: if is_roomy { none } else { Layout(box.inside()) } }
}

// `load` includes this item.
fn Candidate.can_take(self, job: Job, item: Item, load: Load) -> Bool {
  if not box_reasons(job.service, @box, load.grams).is_empty() { return false }
  layout = @layout else return true

  // The layout only knows of the measured items, which have to leave some room for the others.
  if load.least_volume > layout.inside.volume() { return false }
  sides = item.sides else return job.allows_untried
  layout.has_room_for(sides)
}

fn Candidate.fit(self, is_measured: Bool) -> Fit {
  layout = @layout else return :as_before
  if is_measured { :placed(layout.placed) } else { :untried }
}

// The lowest rank is the smallest box of a standard size, or else the smallest oversize one. After
// those come the untried boxes, where the roomiest is the best bet.
fn Candidate.rank(self, job: Job, is_measured: Bool) -> (Int, Int) {
  if @layout is not none and not is_measured { return (2, -@box.inside().volume()) }
  (if is_standard_size(job.service, @box) { 0 } else { 1 }, @box.sides.volume())
}

fn Candidate.add(edit self, item: Item) {
  proved require if @layout is some(layout) and item.sides is some(sides) {
    layout.has_room_for(sides)
  }

  claim @box == old @box
  claim @layout?.inside == (old @layout)?.inside

  if edit @layout is some(layout) and item.sides is some(sides) { layout.place(sides) }
}

proof fn Candidate.takes_what_obviously_fits(
  self,
  job: Job,
  items: [Item],
  item: Item,
  load: Load,
) {
  require @holds(job, items)
  require load.grams == (items + [item]).sum(each => each.grams)
  require load.least_volume == (items + [item]).sum(each => rules.least_volume(each))
  claim if rules.is_obvious_box(job.service, @box, job.original_box, items + [item]) {
    @can_take(job, item, load)
  }

  if @layout is some(layout)
      and rules.are_few_that_fit(items + [item], @box.inside())
      and item.sides is some(second) {
    if items.size == 0 {
      no_larger_has_no_more_volume(second, layout.inside)
    } else if items[0].sides is some(first) {
      pair_fits_by_volume(first, second, layout.inside)
    }
  }
}

proof fn Candidate.is_large_enough(self, job: Job, items: [Item]) {
  require @holds(job, items), rules.is_large_enough(job.original_box, items)
  claim rules.is_large_enough(@box, items)

  if @layout is some(layout) {
    arrangement_fits_by_volume(layout.placed, layout.inside)
  } else {
    no_larger_has_no_more_volume(job.original_box.inside(), @box.inside())
  }
}
