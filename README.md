# Parcel service eligibility

This program tells packing staff which shipping services will take a parcel, before they print a
label. It checks the parcel's shape, weight, contents and destination against each carrier's limits.
If a service won't take the parcel as it's packed, the program looks for another box, or for a way
to split the items among several. Given the carriers' rates, it can also find the cheapest way to
send everything.

It's written in Stet, as a library in src/eligibility/ and a small command that drives it. The main
rules are proved for every input, and [What's proved](#whats-proved) and
[What's only tested](#whats-only-tested) say which.

## Checking a parcel

The command reads two JSON files. A *catalog* lists your services and the boxes in stock, and a
*shipment* describes one packed parcel and where it's going. To build the command and try it on the
examples, run this in the project's folder:

    stet build
    tmp/main examples/catalog.json examples/shipment.json

The example sends a drill, a battery, spray paint and gloves to Belfast, in a box that's 800 mm
long. The command prints its *usual report*:

    Ground: oversize
      - doesn't fit within 600 x 450 x 450 mm, whichever way it's turned
      Change the box:
        medium (standard): drill, paint, gloves, battery
    Express: refused
      - lithium_wh and aerosol_ml can't travel together
      - length is 800 mm, over the limit of 600 mm
      Split into 2 parcels:
        medium (standard): drill, gloves, battery
        small (standard): paint
    Air: refused
      - doesn't carry aerosol_ml to GB BT*
      Repacking won't help.

Each service gives one of three verdicts. *Standard* means that it takes the parcel, *oversize* that
it takes it under its limits for larger parcels, and *refused* that it doesn't take it. The lines
that start with a dash are its reasons.

After those comes a suggestion, where one is found. Here Ground would call the parcel standard in
the medium box, and Express would take it as two parcels. Air doesn't carry aerosols to Belfast, and
no repacking can overcome a ban. If a suggestion puts an item with no `sides` in a tighter box, it
says to try the fit first.

Add `--layout` to see where each item goes in a tighter box, measured from an inside corner along
the box's longest, middle and shortest sides. To read the shipment from standard input, give `-` in
place of its file.

The exit code is 0 if some service takes the parcel as it's packed, 1 if none does, 2 for bad input
and 3 if the output couldn't be written.

## Finding the cheapest plan

Add `--cheapest` to get prices in place of the verdicts:

    tmp/main examples/catalog.json examples/shipment.json --cheapest

The command then prints this:

    As packed: Ground (oversize), 27.50
    Plan: 2 parcels, 13.60
      Air, medium (standard), 8.40: drill, battery, gloves
      Ground, small (standard), 5.20: paint

The first line is the cheapest service for the parcel untouched, or `As packed: no price`. Each
planned parcel has its own service, and the original box or one from stock. Any parcel may be
reboxed or split, but no fit is left to be tried, so an item without `sides` only goes in a box with
all the room of the original. `--layout` works here too.

With no postcode, or only the start of one, a ban may be keeping a cheaper service out. The second
line then says so:

    The full postcode is needed for: Express, Air

It names, in the catalog's order, each service that has a card for the country and whose reasons in
the usual report ask for the postcode. It changes neither the plan nor the exit code.

If no service has a price for an item alone, in a box that it's sure to fit, the rest are still
planned. A service that bans the item's goods in the original parcel doesn't count. The exit code is
then 1 and not 0, and the last line names the items:

    No priced service is sure to take: paint, duvet

With up to eight items, the plan is the cheapest there is, except that the search may miss a way to
lay three or more items in a tighter box. Beyond eight it's a quick search, which still mixes
services but may miss a cheaper plan. A hundred items take about a second at most, unless the
catalog is very large (see Speed). NOTES.md says how ties are settled.

## The input

Lengths are whole millimeters, weights are whole grams, and sides are three numbers in any order. A
limit that's left out doesn't apply, and an unknown field is an error. The files in examples/ show
most of these fields.

| Object | Required fields | Optional fields |
|-|-|-|
| catalog | `services` | the `boxes` in stock, `postcode_formats` |
| shipment | `destination`, `parcel` | |
| destination | two-letter `country` | `postcode` |
| parcel | `box`, `items` | |
| box | `name`, outer `sides` | `wall` thickness, its own `grams`, `max_load_grams` |
| item | `name`, `grams` | `sides`, and restricted `contents`, as in `{"lithium_wh": 72}` |
| service | `name`, `countries` served, `standard` size limits | `oversize` size limits, `banned_areas`, `max_grams`, `min_sides`, `carries` (an allowance for each class of goods), `keep_apart` (pairs of goods), `rates` (a list of cards) |
| size limits | | `max_sides`, `max_length`, `max_girth`, `max_length_plus_girth` |
| allowance | | `max_per_parcel`, `banned_areas`, `exempt_up_to` |
| area | `country` | `postcode_prefix`, `postcode_length` |
| card | `countries` covered, `bands` | `volumetric_divisor`, `oversize_surcharge`, `goods_surcharges`, as in `{"lithium_wh": 400}` |
| band | `up_to_grams`, `price` | |

### Bans and exemptions

Each banned area has to be in one of its service's `countries`.

`exempt_up_to` lets a small amount of goods through to their banned areas. It's a whole amount from
1 to 1,000,000,000, in the same unit as the goods:

    "aerosol_ml": {"banned_areas": [{"country": "GB", "postcode_prefix": "BT"}], "exempt_up_to": 50}

If the parcel's total of those goods is no more than this, that allowance's `banned_areas` don't
apply, and no postcode is asked for on their account. Exempt goods still count for `max_per_parcel`
and `keep_apart`, and pay their surcharge. The service's own `countries` and `banned_areas` still
apply, as do the bans on other goods. With no banned areas, it has no effect.

A parcel is never split to get under an exemption, since repacking can't overcome a ban. So with the
allowance above, two 30 ml sprays for Belfast get "Repacking won't help", and a plan sends neither
of them by that service.

### Prices

Prices are whole pence, from 0 to 1,000,000,000. A parcel pays for the first band that its charged
weight doesn't exceed, and once for each surcharge that applies. The charged weight is the parcel's,
with its box, or if greater, its outer cubic millimeters divided by `volumetric_divisor` (1 to
1,000,000,000) and rounded up. A service has no price for a parcel that it refuses, that no card
covers, or that's beyond the last band.

### Postcode formats

`postcode_formats` has a list for each country, as in `{"GB": ["A9 9AA", "AA9 9AA"]}`. `A` stands
for a letter, `9` for a digit and `?` for either, and spaces and hyphens don't count. Where a
country has formats, a postcode that fits none of them is bad input. So is a banned area, if no
postcode of those formats has its prefix and length. So are formats for a country that no service
serves, such as "UK". In a country without formats, a mistyped postcode can get past a ban.

Formats only check the shape. A wrong postcode or length of a valid shape isn't caught, and a ban
with length 5 doesn't cover a ZIP+4.

## Items that seem too large

A measured item may be larger than the inside of its own box, or the items' volumes may add up to
more than it holds, as with a rod that lies corner to corner or with nested bowls. Each service then
gives its usual verdict. But the sizes may be mistyped, so nothing is suggested and no item is
named. Whatever the verdicts are, the last line says so:

    The items' sides seem too large for the box, so no repacking is suggested.

With `--cheapest`, there's only the price as packed, any line about the postcode, and that last
line. The exit code is then 0 if there's a price, and 1 if not.

## Names that look alike

Where different items, boxes or services share a name, each is printed with what tells it apart, as
in `battery [650 g; lithium_wh 90]` or `Ground [service 2]`. An item's name is put in quotes if it's
blank or has a comma.

Names count as shared if they differ only by case, spaces of any kind, invisible characters such as
a zero-width space or a soft hyphen, or whether an accent was typed apart from its letter. Other
look-alikes aren't caught: a Latin "a" and a Cyrillic one, "O" and "0", "l" and "I", a hyphen and a
dash, full-width letters, or a symbol that your font leaves blank. Nor are goods whose names differ
only in how an accent was typed.

## The library

To use it in another project, copy the folder src/eligibility/ into that project's src/. Nothing
else is needed.

`advice.advise` returns one service's verdict and suggestion, and `verdicts.check` just the verdict.
The types can be built in code, as in this src/main.stet, which prints `small`:

```stet
import ./eligibility/advice { advise }
import ./eligibility/parcels { Carton, Item, Parcel }
import ./eligibility/places { Country, Destination }
import ./eligibility/services { Service, SizeLimits }
import ./eligibility/sides { Sides }

fn main() {
  country = Country.read("GB") else panic("that's a country")
  post = Service { name: "Post", countries: [country], standard: SizeLimits { max_length: 450 } }
  mug = Item { name: "mug", grams: 350, sides: Sides(120, 90, 90) }
  parcel = Parcel { box: Carton { name: "long", sides: Sides(200, 800, 200) }, items: [mug] }
  stock = [Carton { name: "small", sides: Sides(250, 180, 120) }]

  advice = advise(post, parcel, Destination { country }, stock)
  if advice.suggestion is :repack(split) {
    for packed in split { Console.print(packed.parcel.box.name) }
  }
}
```

The types can also be read from the same JSON as the command's. Use `json.decode_strict` for that,
as the command does, so that an unknown field is an error. `json.decode` loses a misspelled limit in
silence, and would read a service with `"max_gram": 100` as having no limit on weight.

The calls below give the command's prices, in pence. A quote and a planned parcel name their service
by its position, `service_at`.

| Call | Returns |
|-|-|
| `prices.price(service, parcel, destination)` | one service's price for the parcel as packed, or none |
| `prices.cheapest_quote(services, parcel, destination)` | the cheapest of those, or none |
| `plans.cheapest_plan(services, parcel, destination, stock)` | the plan's `parcels`, the items `left_out` and the `total()`, or none if the items seem too large |

`prices.needs_postcode(service, parcel, destination)` says whether a service belongs on the line
that asks for the full postcode.

None of these calls looks at postcode formats. To make the command's checks, first call
`formats.check_bans(postcode_formats, service)` for each service,
`formats.check_countries(postcode_formats, services)` and
`formats.check_postcode(postcode_formats, destination)`. They fail with the area, the country or the
postcode that's at fault. A `PostcodeFormats` can be read from the same JSON as in a catalog.

`parcel.items_seem_too_large()` says whether the sides are in doubt. If they are, the suggestion is
`:items_seem_too_large`, unless the parcel is standard or banned.

## What's proved

`check`, `advise`, `price`, `cheapest_quote`, `needs_postcode` and `cheapest_plan` always return,
for any input that the types accept, unless memory runs out. The command never panics either.

The rules below use these words:

- A parcel is *banned* if the service doesn't deliver to its destination, or doesn't carry some of
  its goods, either there or at all.
- The items *seem too large* for a box if a measured one is larger than its inside, or their total
  volume is.
- Items are *sure to fit* a box that has all the room of the original, or that comes with a place
  for each of them, inside the box and overlapping no other. They're trusted to fit the box that
  they came in, so that part is never proved.

These rules are proved of postcode formats, as they've been read from the catalog:

- `check_postcode` fails exactly when the country has formats, and there's a postcode that fits
  none. `check_bans` fails exactly when a banned area's country has formats, and no postcode of
  those formats has its prefix and length. `check_countries` fails exactly when no service serves a
  country that has formats.
- The command prints no verdict or price in any of those cases.

These are proved of verdicts:

- The items' sides never change whether a parcel is standard, oversize or refused.
- Listing a box's sides in another order gives the very same value, so it can't change a verdict or
  a suggestion.
- A parcel is refused exactly when it breaks a limit on its size, weight, goods or destination.
  Otherwise it's standard if it meets the standard size limits, and oversize if not.
- A banned parcel is refused in any box and nothing is suggested, even if each part of a split would
  be exempt.
- If a parcel's total of some goods is within their `exempt_up_to`, the verdict is as if those goods
  had no banned areas. If it's over, the verdict is as if they had no exemption.
- A ban on an area that doesn't cover the destination never changes whether a parcel is standard,
  oversize or refused.
- A banned area covers a postcode in its country exactly when the postcode has the area's prefix and
  length, where those are given, or is just the start of that prefix. Case, spaces and hyphens don't
  count.
- Leaving the postcode out never lifts a ban. Nor does cutting it short, unless the ban has a length
  and what's left goes past its prefix.

These are proved of suggestions:

- A suggestion has every original item exactly once, and nothing else. Each of its parcels passes
  the same checks, in the original box or one from stock, and is marked oversize exactly if it is.
- A suggested parcel's items never seem too large for its box.
- Its items are either sure to fit, or marked to be tried. That mark is only for a tighter box with
  an unmeasured item in it, and never for one that the measured items fill, though they may leave
  almost no room.
- A standard parcel is left alone. Any other that isn't banned gets `:items_seem_too_large`, and no
  repacking, exactly when its items seem too large for its own box.

Where the items don't seem too large, so are these:

- An oversize parcel is left alone or offered one standard box that's sure to fit.
- A refused parcel that isn't banned gets a suggestion that's sure to fit exactly when each item
  could be sent by itself, in a box that it's sure to fit.
- Failing that, it gets one to be tried, unless some items can't be sent alone in any box on hand.
  Then just those are named. No other packing in those boxes could send them, unless its items would
  seem too large.
- A box with all the room of the original is never overlooked. Nor is one that one or two measured
  items can lie square in, however they have to be turned. If such a box would do for all the items,
  a refused parcel isn't split, and if that box is standard, an oversize parcel gets a standard box.
- Of the splits that the search finds, it picks the one with the fewest parcels, then the fewest
  oversize ones, and then the least volume.
- Of the boxes that it finds for a parcel, it picks one that's sure to fit, then a standard one, and
  then the smallest. If all of them have to be tried, it picks the roomiest, even if that's
  oversize. The boxes that it compares include each usable one that's never overlooked.

These are proved of prices and plans:

- A service has a price exactly when it accepts the parcel, a card covers the country and a band
  covers the charged weight. The price is that of the first such band, with each surcharge once.
- The quote as packed is the lowest price there is. A tie goes to a service that calls the parcel
  standard, and then to the earliest.
- There's a plan exactly when the items don't seem too large for their own box.
- Every item is in exactly one planned parcel or is left out. It's left out exactly when no service
  has a price for it alone, in a box that it's sure to fit. A service that bans its goods in the
  original parcel doesn't count.
- Goods that a service bans in the original parcel never go by that service in a plan, however
  they're divided.
- Each planned parcel passes its service's checks, in the original box or one from stock, is marked
  oversize exactly if it is, and costs what its card says. Its items are sure to fit. The plan's
  total is the sum of those prices.
- If a service has a price for the parcel as packed, or for each parcel of its own suggestion that's
  sure to fit, the plan leaves nothing out and costs no more, however many items there are.
- Rates never change whether a parcel is standard, oversize or refused.

These rules are about what the library returns. That the command prints it faithfully is only
tested. Nor do the proofs say that a search finds the fewest parcels or the cheapest plan, that it
fits three or more items into a tighter box whenever that can be done, or how long it takes.

## What's only tested

Tests check the following on many inputs, but nothing proves it for all of them.

- Each verdict gives the right reasons, and an unmeasured item by itself gets the best of all the
  boxes. A plain model checks these, and the verdicts and suggestions too, on thousands of small
  cases.
- The items' sides never change a verdict's reasons.
- An exemption takes away only its own allowance's reasons.
- A banned area that doesn't apply never changes the reasons, a suggestion, a price or a plan.
- Formats never change the command's answer for a postcode that fits one.
- A plan for up to eight items is the cheapest, and settles ties as NOTES.md says. A plain model
  tries every division of the items. The plan has to match it for one or two items, and for equal
  cubes. For other shapes it has to be at least as good as a model that finds every fit of two
  items, but never puts more in a tighter box. So for plans, that rule on two items is only tested.
- A plan names the right services as needing the full postcode.
- A plan's parcels and items follow the shipment's order.
- Rates never change a verdict's reasons or a suggestion.
- The search packs boxes tightly, and finds a cheap plan beyond eight items.
- The command reads its JSON correctly, and gives the right wording, labels and exit codes. That
  includes telling apart the things that share a name.

## What's checked at run time

A box, a parcel, an area, a service, a rate card or a list of formats that you supply is checked as
it's made, for its ranges and the rules on input above and in NOTES.md, such as that a service only
has bans where it delivers. A bad one is an error if it's read from JSON, and a panic if it's built
in code. Only `check_postcode`, `check_bans` and `check_countries` compare anything with the
formats.

## Speed

The search is a quick one, so a split may not have the fewest parcels. It finds every fit of two
measured items. After that it never moves an item that it has placed, so it may miss a fit of three
or more.

A hundred items take a few hundredths of a second. The slow case is many tiny measured items in one
box, where a thousand take about a quarter of a second for each service and each box in stock. Time
grows with the square of the number of items, so ten thousand of any kind can take seconds or more.

A plan has to beat each service's suggestion, so it takes as long as the verdicts do, and then its
own search. These times are for `--cheapest` on one core, with a band for every 500 g up to 30 kg
unless they say otherwise. Mixed items weigh 50 to 900 g, and have sides of 20 to 120 mm.

| Items | Catalog | Time |
|-|-|-|
| 100 mixed | the example | under 0.1 s |
| 100 mixed | 10 services and 20 boxes | 0.1 to 0.6 s |
| 100 mixed | the same, where each service bans 20,000 areas | 0.6 s |
| 100 mixed, some with goods | 10 services with different limits on those goods, and 20 boxes | 0.7 to 1.3 s |
| 100 mixed, or tiny | 20 services and 50 boxes | 1 to 3 s |
| 100 mixed | 10 services with a band for every 10 g, and 20 boxes | 5 s |
| 100 mixed | the same, with a band for every gram | 2 minutes |
| 1,000 mixed | 10 services and 20 boxes | 5 s |
| 1,000 tiny, of 5 to 41 mm | 10 services and 20 boxes | 1 minute |

A long list of bans takes little more than the time to read it, with or without a postcode.
