// Puts the library's advice and plans into words for the packing staff.
import printf { replace_control_chars }
import ./eligibility/advice { Advice, Suggestion }
import ./eligibility/choices { Planned }
import ./eligibility/groups { Packed }
import ./eligibility/layout { Block }
import ./eligibility/parcels { Item }
import ./eligibility/plans { Plan }
import ./eligibility/prices { Quote }
import ./eligibility/services { Service }
import ./eligibility/verdicts { Reason, Verdict }
import ./labels { Labels }

// This is about the parcel, so it's printed once, after the last service.
pub const too_large_notice =
  "The items' sides seem too large for the box, so no repacking is suggested.\n"

pub fn report(service_label: Str, advice: Advice, labels: Labels, shows_layout: Bool) -> Text {
  proved require if advice.suggestion is :repack(split) | :repack_if_it_fits(split) {
    every packed in split {
      if packed.fit is :placed(blocks) { blocks.size == packed.parcel.items.size }
    }
  }

  claim never panics

  details =
    verdict_lines(advice.verdict) + suggestion_lines(advice.suggestion, labels, shows_layout)
  printed(["{service_label}: {verdict_word(advice.verdict)}"] + details.map(line => "  {line}"))
}

// Names come from the input, and a line break in one could pass for another service's verdict.
fn printed(lines: [Text]) -> Text {
  lines.map(line => "{replace_control_chars(line)}\n").join("")
}

table verdict_word(verdict: Verdict) -> Str {
  :standard    => "standard"
  :oversize(_) => "oversize"
  :refused(_)  => "refused"
}

fn verdict_lines(verdict: Verdict) -> List<Text> {
  match verdict {
    :standard => []
    :oversize(reasons) | :refused(reasons) => reasons.map(reason => "- {explain(reason)}")
  }
}

fn explain(reason: Reason) -> Text {
  match reason {
    :country_not_served(country) => "doesn't deliver to {country}"
    :area_banned(area) => "doesn't deliver to {area}"
    :postcode_needed(area) => "needs a postcode, because of a ban on {area}"
    :full_postcode_needed(area) => "needs the full postcode, because of a ban on {area}"
    :goods_banned_in_area(goods, area) => "doesn't carry {goods} to {area}"
    :goods_not_carried(goods) => "doesn't carry {goods}"
    :too_much(goods, total, limit) => "{goods} totals {total}, over the limit of {limit}"
    :must_travel_apart(a, b) => "{a} and {b} can't travel together"
    :too_heavy(grams, limit) => "weighs {grams} g, over the limit of {limit} g"
    :box_overloaded(grams, limit) => "the items weigh {grams} g, and the box only holds {limit} g"
    :too_small(limit) => "is below the minimum of {limit}"
    :too_large(limit) => "doesn't fit within {limit}, whichever way it's turned"
    :too_long(length, limit) => "length is {length} mm, over the limit of {limit} mm"
    :girth_too_large(girth, limit) => "girth is {girth} mm, over the limit of {limit} mm"
    :length_plus_girth_too_large(total, limit) =>
      "length plus girth is {total} mm, over the limit of {limit} mm"
  }
}

fn suggestion_lines(suggestion: Suggestion, labels: Labels, shows_layout: Bool) -> List<Text> {
  match suggestion {
    :send_as_packed | :items_seem_too_large => []
    :repack(split) | :repack_if_it_fits(split) => split_lines(split, labels, shows_layout)
    :banned => ["Repacking won't help."]
    :blocked_by(items) => ["No box will do, even alone, for: {names(items, labels)}"]
  }
}

fn split_lines(split: [Packed], labels: Labels, shows_layout: Bool) -> List<Text> {
  var lines: List<Text> = [
    if split.size == 1 { "Change the box:" } else { "Split into {split.size} parcels:" },
  ]
  for packed in split {
    parcel = packed.parcel
    lines.push(
      "  {labels.box(parcel.box)} ({tier(packed.is_oversize)}): {names(parcel.items, labels)}"
    )
    lines += fit_lines(packed, labels, shows_layout)
  }

  lines
}

fn fit_lines(packed: Packed, labels: Labels, shows_layout: Bool) -> List<Text> {
  items = packed.parcel.items
  var lines = List<Text>()
  match packed.fit {
    :as_before => {}
    :placed(blocks) => if shows_layout {
      for at, block in blocks {
        lines.push("    {labels.item(items[at])}: {position(block)}")
      }
    }
    :untried => {
      unmeasured = items.filter(item => item.sides is none)
      lines.push("    Try the fit first. No sides were given for: {names(unmeasured, labels)}")
    }
  }

  lines
}

pub fn as_packed_report(cheapest: Quote?, services: [Service], labels: Labels) -> Text {
  proved require if cheapest is some(quote) { quote.service_at < services.size }
  claim never panics

  quote = cheapest else return "As packed: no price\n"
  service = labels.service(services[quote.service_at], quote.service_at)
  printed(["As packed: {service} ({tier(quote.is_oversize)}), {pounds(quote.price)}"])
}

// Returns nothing if no service needs it.
pub fn postcode_report(service_labels: [Text]) -> Text {
  if service_labels.is_empty() { return "" }
  printed(["The full postcode is needed for: {service_labels.join(", ")}"])
}

pub fn plan_report(plan: Plan, services: [Service], labels: Labels, shows_layout: Bool) -> Text {
  proved require every planned in plan.parcels {
    planned.service_at < services.size and planned.packed.has_a_place_for_each_item()
  }

  claim never panics

  count = plan.parcels.size
  var lines: List<Text> = [
    "Plan: {count} {if count == 1 { "parcel" } else { "parcels" }}, {pounds(plan.total())}",
  ]
  for Planned { packed, service_at, price } in plan.parcels {
    service = labels.service(services[service_at], service_at)
    box = "{labels.box(packed.parcel.box)} ({tier(packed.is_oversize)})"
    lines.push("  {service}, {box}, {pounds(price)}: {names(packed.parcel.items, labels)}")
    lines += fit_lines(packed, labels, shows_layout)
  }

  if not plan.left_out.is_empty() {
    lines.push("No priced service is sure to take: {names(plan.left_out, labels)}")
  }

  printed(lines)
}

fn pounds(pence: i128) -> Text { "{pence / 100}.{Int(pence % 100).zero_pad(2)}" }

fn tier(is_oversize: Bool) -> Str {
  if is_oversize { "oversize" } else { "standard" }
}

fn position(block: Block) -> Text {
  [block.x, block.y, block.z].map(span => "{span.start}-{span.end}").join(" x ") + " mm"
}

fn names(items: [Item], labels: Labels) -> Text { items.map(item => labels.item(item)).join(", ") }
