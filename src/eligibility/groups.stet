// Builds one new parcel an item at a time, keeping every box that could still be used for it.
import ./layout { Block, Layout }
import ./parcels { Carton, Item, Parcel, total_grams }
import ./services { Service }
import ./verdicts { box_reasons, is_standard_size, mixing_reasons }

pub data Packed { parcel: Parcel, fit: Fit }

// How it's known that a parcel's items go into its box.
pub type Fit =
  | as_before            // The box has all the room of the one that they came in.
  | placed(List<Block>)  // It holds a place for each item, in the same order.

// What stays the same throughout one search.
internal data Job { service: read Service, boxes: [Carton], original_box: read Carton }

internal type Group { items: List<Item>, candidates: List<Candidate> }

// A box with all the room of the original needs no layout.
type Candidate { box: Carton, layout: Layout? }

// Returns none if the item can't be sent even by itself.
internal fn Group.start(job: Job, item: Item) -> Group? {
  var group = Group { items: [], candidates: job.boxes.map(box => Candidate(job, box)) }
  if group.add(job, item) { group } else { none }
}

// Returns false, and changes nothing, if the service wouldn't take the larger parcel in any box.
internal fn Group.add(edit self, job: Job, item: Item) -> Bool {
  grams = total_grams(@items) + item.grams
  if not @candidates.any(candidate => candidate.can_take(job, item, grams)) { return false }

  @items.push(item)
  if not mixing_reasons(job.service, @items).is_empty() {
    _ = @items.pop()
    return false
  }

  @candidates.retain(candidate => candidate.can_take(job, item, grams))
  for edit candidate in @candidates { candidate.add(item) }
  true
}

// Chooses the smallest box of a standard size, or else the smallest oversize one.
internal fn Group.packed(self, job: Job) -> Packed {
  best = @candidates.min_by(
    each => (not is_standard_size(job.service, each.box), each.box.sides.volume())
  ) else panic("a group has a box")
  fit: Fit = if best.layout is some(layout) { :placed(layout.placed) } else { :as_before }
  Packed { parcel: Parcel { box: best.box, items: @items }, fit }
}

fn Candidate.new(job: Job, box: Carton) -> Candidate {
  is_roomy = job.original_box.inside().fits_within(box.inside())
  Candidate { box, layout: if is_roomy { none } else { Layout(box.inside()) } }
}

// `grams` is the weight of the whole load, including this item.
fn Candidate.can_take(self, job: Job, item: Item, grams: Int) -> Bool {
  if not box_reasons(job.service, @box, grams).is_empty() { return false }
  layout = @layout else return true
  item.sides is some(sides) and layout.has_room_for(sides)
}

fn Candidate.add(edit self, item: Item) {
  if edit @layout is some(layout) and item.sides is some(sides) { layout.place(sides) }
}
