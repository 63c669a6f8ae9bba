// The library's main call: a service's verdict on a parcel, and what to change if it's not
// standard.
import ./groups { Group, Job, Packed }
import ./parcels { Carton, Item, Parcel }
import ./places { Destination }
import ./rule_lemmas { part_keeps_exemptions }
import ./rules
import ./services { Service }
import ./splits { best_split, has_same_items, is_sound_split }
import ./verdicts { Verdict, bans, check }

pub data Advice { verdict: Verdict, suggestion: Suggestion }

pub type Suggestion =
  | send_as_packed
  | repack(List<Packed>)             // One parcel is a change of box, and more are a split.
  | repack_if_it_fits(List<Packed>)  // The same, but the packer has to try the fit.
  | banned                           // The service won't take these goods to this destination.
  | blocked_by(List<Item>)           // These items are refused even alone, in each of the boxes.
  | items_seem_too_large             // Their sides may be mistyped, so no repacking was tried.

// The items are all there, and the service takes each new parcel at the size that's stated.
pub spec fn is_workable(
  split: [Packed],
  service: Service,
  original: Parcel,
  destination: Destination,
  boxes: [Carton],
) -> Bool {
  has_same_items(split, original.items) and every packed in split {
    rules.is_acceptable(service, packed.parcel, destination)
      and packed.is_oversize == not rules.meets(service.standard, packed.parcel.box.sides)
      and boxes.has(packed.parcel.box)
      and rules.is_large_enough(packed.parcel.box, packed.parcel.items)
      and packed.fits_as_stated(original.box)
  }
}

// `stock` lists the boxes that may be suggested, besides the parcel's own. Any of them may be used
// more than once.
pub fn advise(
  service: Service,
  parcel: Parcel,
  destination: Destination,
  stock: [Carton],
) -> Advice {
  claim never panics
  claim terminates
  claim result.verdict == check(service, parcel, destination)
  claim (result.suggestion is :banned) == rules.is_banned(service, parcel.items, destination)
  claim if result.suggestion is :send_as_packed { result.verdict is not :refused(_) }
  claim if result.suggestion is :repack(split) | :repack_if_it_fits(split) {
    is_workable(split, service, parcel, destination, [parcel.box] + stock)
  }

  claim if result.suggestion is :repack(split) { split.all(packed => packed.fit is not :untried) }

  // Nothing is suggested from sides that seem too large, and the caller is told so.
  spec has_room = rules.is_large_enough(parcel.box, parcel.items)
  claim (result.suggestion is :items_seem_too_large)
    == (not has_room and result.verdict is not :standard and result.suggestion is not :banned)

  // A standard parcel is left alone, and an oversize one is only ever offered one standard box.
  claim if result.verdict is :standard { result.suggestion is :send_as_packed }
  claim if has_room
      and result.verdict is :oversize(_)
      and result.suggestion is not :send_as_packed {
    result.suggestion is :repack(split) and split.size == 1 and not split[0].is_oversize
  }

  // A refusal that isn't a ban is overcome for sure whenever each item could be sent by itself.
  // Failing that, a fit is left to be tried, and failing that, the items in the way are named.
  spec boxes_on_hand = [parcel.box] + stock
  spec is_sure = every item in parcel.items {
    rules.can_go_alone(service, item, boxes_on_hand, parcel.box, false)
  }

  spec hopeless = parcel.items.filter(
    item => not rules.can_go_alone(service, item, boxes_on_hand, parcel.box, true)
  )
  claim if result.verdict is :refused(_) {
    match result.suggestion {
      :repack(_) => is_sure
      :repack_if_it_fits(_) => not is_sure and hopeless.is_empty()
      :blocked_by(items) => not items.is_empty() and identical(items, hopeless)
      :send_as_packed | :banned | :items_seem_too_large => true
    }
  }

  // Boxes with all the room of the original are never overlooked, and nor are those that one or two
  // measured items fit. If one would do for everything, there's no split, and an oversize parcel
  // gets a standard box.
  claim if result.suggestion is :repack(split) | :repack_if_it_fits(split) {
    every packed in split {
      packed.beats_obvious_boxes(service, boxes_on_hand, parcel.box)
    }
  }

  claim every box in boxes_on_hand {
    if has_room
        and result.suggestion is not :banned
        and rules.may_share_a_parcel(service, parcel.items)
        and rules.is_obvious_box(service, box, parcel.box, parcel.items) {
      if result.verdict is :refused(_)
          or (result.verdict is :oversize(_) and rules.meets(service.standard, box.sides)) {
        result.suggestion is :repack(split) and split.size == 1
      }
    }
  }

  verdict = check(service, parcel, destination)
  boxes = [parcel.box] + stock
  suggestion: Suggestion = match verdict {
    :standard => :send_as_packed
    :refused(_) if not bans(service, parcel.items, destination).is_empty() => :banned
    :oversize(_) | :refused(_) if parcel.items_seem_too_large() => :items_seem_too_large
    :oversize(_) => avoid_oversize(service, parcel, boxes)
    :refused(_) => overcome_refusal(service, parcel, boxes)
  }

  // This step keeps the proof quick.
  if suggestion is :repack(split) | :repack_if_it_fits(split) {
    proof splitting_brings_no_ban(split, service, parcel.items, destination)
  }

  Advice { verdict, suggestion }
}

// A split isn't suggested here, since two parcels may cost more than one that's oversize.
fn avoid_oversize(service: Service, parcel: Parcel, boxes: [Carton]) -> Suggestion {
  proved require rules.is_large_enough(parcel.box, parcel.items)
  claim never panics
  claim result is :send_as_packed | :repack(_)
  claim if result is :repack(split) {
    split.size == 1
      and not split[0].is_oversize
      and is_sound_split(split, Job { service, boxes, original_box: parcel.box }, parcel.items)
  }

  claim if rules.may_share_a_parcel(service, parcel.items) and any box in boxes {
    rules.is_obvious_box(service, box, parcel.box, parcel.items)
      and rules.meets(service.standard, box.sides)
  } {
    result is :repack(_)
  }

  standard_only = Service { ..service, oversize: none }
  job = Job { service: standard_only, boxes, original_box: parcel.box }
  if best_split(job, parcel.items) is some(split) and split.size == 1 { return :repack(split) }
  :send_as_packed
}

fn overcome_refusal(service: Service, parcel: Parcel, boxes: [Carton]) -> Suggestion {
  proved require rules.is_large_enough(parcel.box, parcel.items)
  claim never panics
  claim if result is :repack(split) | :repack_if_it_fits(split) {
    is_sound_split(
      split,
      Job { service, boxes, original_box: parcel.box, allows_untried: result is not :repack(_) },
      parcel.items,
    )
  }

  job = Job { service, boxes, original_box: parcel.box }
  if best_split(job, parcel.items) is some(split) { return :repack(split) }

  hopeful = Job { ..job, allows_untried: true }
  if best_split(hopeful, parcel.items) is some(split) { return :repack_if_it_fits(split) }
  :blocked_by(parcel.items.filter(item => Group.start(hopeful, item) is none))
}

proof fn splitting_brings_no_ban(
  split: [Packed],
  service: Service,
  items: [Item],
  destination: Destination,
) {
  require has_same_items(split, items), not rules.is_banned(service, items, destination)
  claim every packed in split {
    not rules.is_banned(service, packed.parcel.items, destination)
  }

  prove every packed in split {
    not rules.is_banned(service, packed.parcel.items, destination)
  } by {
    part_keeps_exemptions(service, packed.parcel.items, items)
  }
}
