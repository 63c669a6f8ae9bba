// Builds one new parcel an item at a time, keeping every box that could still be used for it.
import ./layout { Block, Layout }
import ./parcels { Carton, Item, Parcel, total_grams }
import ./services { Service }
import ./verdicts { box_reasons, is_standard_size, mixing_reasons }

pub data Packed { parcel: Parcel, is_oversize: Bool, fit: Fit }

// How it's known that a parcel's items go into its box.
pub type Fit =
  | as_before            // The box has all the room of the one that they came in.
  | placed(List<Block>)  // It holds a place for each item, in the same order.
  | untried              // It isn't known, because the box is tighter and an item has no sides.

// What stays the same throughout one search.
internal data Job {
  service: read Service,
  boxes: [Carton],
  original_box: read Carton,
  allows_untried: Bool = false,
}

internal type Group { items: List<Item>, candidates: List<Candidate> }

// A box with all the room of the original needs no layout.
type Candidate { box: Carton, layout: Layout? }

// Returns none if the item can't be sent even by itself.
internal fn Group.start(job: Job, item: Item) -> Group? {
  var group = Group { items: [], candidates: job.boxes.map(box => Candidate(job, box)) }
  if group.add(job, item) { group } else { none }
}

// Returns false, and changes nothing, if the service wouldn't take the larger parcel in any box.
internal fn Group.add(edit self, job: Job, item: Item) -> Bool {
  grams = total_grams(@items) + item.grams
  if not @candidates.any(candidate => candidate.can_take(job, item, grams)) { return false }

  @items.push(item)
  if not mixing_reasons(job.service, @items).is_empty() {
    _ = @items.pop()
    return false
  }

  @candidates.retain(candidate => candidate.can_take(job, item, grams))
  for edit candidate in @candidates { candidate.add(item) }
  true
}

internal fn Group.packed(self, job: Job) -> Packed {
  is_measured = @items.all(item => item.sides is not none)
  best = @candidates.min_by(each => each.rank(job, is_measured)) else panic("a group has a box")
  Packed {
    parcel: Parcel { box: best.box, items: @items },
    is_oversize: not is_standard_size(job.service, best.box),
    fit: best.fit(is_measured),
  }
}

fn Candidate.new(job: Job, box: Carton) -> Candidate {
  is_roomy = job.original_box.inside().fits_within(box.inside())
  Candidate { box, layout: if is_roomy { none } else { Layout(box.inside()) } }
}

// `grams` is the weight of the whole load, including this item.
fn Candidate.can_take(self, job: Job, item: Item, grams: Int) -> Bool {
  if not box_reasons(job.service, @box, grams).is_empty() { return false }
  layout = @layout else return true
  sides = item.sides else return job.allows_untried
  layout.has_room_for(sides)
}

fn Candidate.fit(self, is_measured: Bool) -> Fit {
  layout = @layout else return :as_before
  if is_measured { :placed(layout.placed) } else { :untried }
}

// The lowest rank is the smallest box of a standard size, or else the smallest oversize one. After
// those come the untried boxes, where the roomiest is the best bet.
fn Candidate.rank(self, job: Job, is_measured: Bool) -> (Int, Int) {
  if @layout is not none and not is_measured { return (2, -@box.inside().volume()) }
  (if is_standard_size(job.service, @box) { 0 } else { 1 }, @box.sides.volume())
}

fn Candidate.add(edit self, item: Item) {
  if edit @layout is some(layout) and item.sides is some(sides) { layout.place(sides) }
}
