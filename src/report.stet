// Puts the library's advice into words for the packing staff.
import printf { replace_control_chars }
import ./eligibility/advice { Advice, Suggestion }
import ./eligibility/groups { Packed }
import ./eligibility/layout { Block }
import ./eligibility/parcels { Item }
import ./eligibility/verdicts { Reason, Verdict }
import ./labels { Labels }

// This is about the parcel, so it's printed once, after the last service.
pub const too_large_notice =
  "The items' sides seem too large for the box, so no repacking is suggested.\n"

pub fn report(service_label: Str, advice: Advice, labels: Labels, shows_layout: Bool) -> Text {
  proved require if advice.suggestion is :repack(split) | :repack_if_it_fits(split) {
    every packed in split {
      if packed.fit is :placed(blocks) { blocks.size == packed.parcel.items.size }
    }
  }

  claim never panics

  details =
    verdict_lines(advice.verdict) + suggestion_lines(advice.suggestion, labels, shows_layout)
  lines = ["{service_label}: {verdict_word(advice.verdict)}"] + details.map(line => "  {line}")

  // Names come from the input, and a line break in one could pass for another service's verdict.
  lines.map(line => "{replace_control_chars(line)}\n").join("")
}

table verdict_word(verdict: Verdict) -> Str {
  :standard    => "standard"
  :oversize(_) => "oversize"
  :refused(_)  => "refused"
}

fn verdict_lines(verdict: Verdict) -> List<Text> {
  match verdict {
    :standard => []
    :oversize(reasons) | :refused(reasons) => reasons.map(reason => "- {explain(reason)}")
  }
}

fn explain(reason: Reason) -> Text {
  match reason {
    :country_not_served(country) => "doesn't deliver to {country}"
    :area_banned(area) => "doesn't deliver to {area}"
    :postcode_needed(area) => "needs a postcode, because of a ban on {area}"
    :full_postcode_needed(area) => "needs the full postcode, because of a ban on {area}"
    :goods_banned_in_area(goods, area) => "doesn't carry {goods} to {area}"
    :goods_not_carried(goods) => "doesn't carry {goods}"
    :too_much(goods, total, limit) => "{goods} totals {total}, over the limit of {limit}"
    :must_travel_apart(a, b) => "{a} and {b} can't travel together"
    :too_heavy(grams, limit) => "weighs {grams} g, over the limit of {limit} g"
    :box_overloaded(grams, limit) => "the items weigh {grams} g, and the box only holds {limit} g"
    :too_small(limit) => "is below the minimum of {limit}"
    :too_large(limit) => "doesn't fit within {limit}, whichever way it's turned"
    :too_long(length, limit) => "length is {length} mm, over the limit of {limit} mm"
    :girth_too_large(girth, limit) => "girth is {girth} mm, over the limit of {limit} mm"
    :length_plus_girth_too_large(total, limit) =>
      "length plus girth is {total} mm, over the limit of {limit} mm"
  }
}

fn suggestion_lines(suggestion: Suggestion, labels: Labels, shows_layout: Bool) -> List<Text> {
  match suggestion {
    :send_as_packed | :items_seem_too_large => []
    :repack(split) | :repack_if_it_fits(split) => split_lines(split, labels, shows_layout)
    :banned => ["Repacking won't help."]
    :blocked_by(items) => ["No box will do, even alone, for: {names(items, labels)}"]
  }
}

fn split_lines(split: [Packed], labels: Labels, shows_layout: Bool) -> List<Text> {
  var lines: List<Text> = [
    if split.size == 1 { "Change the box:" } else { "Split into {split.size} parcels:" },
  ]
  for packed in split {
    parcel = packed.parcel
    tier = if packed.is_oversize { "oversize" } else { "standard" }
    lines.push("  {labels.box(parcel.box)} ({tier}): {names(parcel.items, labels)}")
    match packed.fit {
      :as_before => {}
      :placed(blocks) => if shows_layout {
        for at, block in blocks {
          lines.push("    {labels.item(parcel.items[at])}: {position(block)}")
        }
      }
      :untried => {
        unmeasured = parcel.items.filter(item => item.sides is none)
        lines.push("    Try the fit first. No sides were given for: {names(unmeasured, labels)}")
      }
    }
  }

  lines
}

fn position(block: Block) -> Text {
  [block.x, block.y, block.z].map(span => "{span.start}-{span.end}").join(" x ") + " mm"
}

fn names(items: [Item], labels: Labels) -> Text { items.map(item => labels.item(item)).join(", ") }
