# Notes

## Open questions
None.

## Rules that must always hold
1. Listing a box's sides in another order never changes a verdict.
2. A service never accepts a parcel that breaks one of its limits, and never refuses one that
   meets them all.
3. A suggested split contains every original item exactly once.
4. Each suggested parcel passes the same checks as any other.
5. A destination ban can't be overcome by repacking.
6. I'm never told that my items fit a box when they don't, given that they fit their own.
7. A valid shipment always gets an answer.
8. Where a country has formats, the command gives no verdict for a postcode that fits none, and
   formats never change the answer for one that fits, in a valid catalog.
9. The items' sides never change a verdict or its reasons.
10. No suggested parcel has a measured item, or a total volume, too large for its box.
11. Every item is in exactly one planned parcel or is named as left out. Each planned parcel passes
    its service's checks, is sure to fit, and costs what its card says. The total is their sum.
12. However many items there are, a plan never costs more than the parcel as packed, or than any
    suggestion in the usual report that's sure to fit and fully priced.
13. Valid rates never change the usual report.
14. A catalog without `exempt_up_to` gives every answer as it did before there were exemptions.
15. An exemption lifts only its own allowance's banned areas, and no other limit.
16. A banned area that doesn't apply to the shipment never changes an answer, in a valid catalog.
17. Different items whose names differ only by spaces or invisible characters never print alike.
18. Two measured items that can lie square in a box together are always found to fit it.

## Other rules
- A value exactly at a limit is within it.
- The length is the longest side, and the girth is twice the sum of the other two.
- The `oversize` limits replace the `standard` ones, and inherit none of them. Weight and minimum
  size are the same for both. A parcel's weight includes its box.
- A box's `max_load_grams` limits the items' weight, without the box's own. A parcel whose items
  weigh more is refused by every service.
- Goods that a service doesn't list in `carries` are refused. Their names have to match exactly.
- Each pair in `keep_apart` has to be two different goods that the service carries.
- An allowance's banned areas don't apply, and ask for no postcode, if the parcel's total of those
  goods is at most its `exempt_up_to`. For a suggestion or a plan, that's the total in the original
  parcel, including any items that go by another service or are left out.
- A parcel is never split to get under an exemption. A plan sends none of those goods by that
  service, even a small spray beside a large can.
- An `exempt_up_to` of `null` counts as left out, as it does for the other limits.
- Countries and postcodes ignore case. Postcodes also ignore spaces and hyphens, which
  `postcode_length` doesn't count.
- A postcode format is bad input if it has anything but `A`, `9`, `?`, spaces and hyphens, even a
  small `a`, or has none of the first three. So is an empty list of formats, or a country that's
  given twice, in whatever case.
- Formats for a country that no service serves are bad input, and the message gives that country.
- A postcode that fits none of its country's formats, from end to end, is bad input. The message
  gives its country, and the postcode in capitals without spaces or hyphens. One that's blank, or
  has anything but ASCII letters, digits, spaces and hyphens, is bad input in every country, with a
  message that just names the field.
- An area whose `postcode_prefix` is longer than its `postcode_length` is bad input. So is a banned
  area in a country with formats, if no postcode of those formats has its prefix and length,
  wherever the shipment is going.
- A banned area in a country that isn't among its service's `countries` is bad input, whether it
  bans everything or one class of goods. The message gives the service's position and name.
- With no postcode, every ban on a part of that country applies, and the reason asks for one.
  So does a ban whose prefix starts with the whole of the postcode, such as KW15 for "KW1" or
  "KW15". Any other postcode is taken to be complete.
- An item is never divided, and lies square to the walls of a tighter box. Padding belongs in its
  `sides` or the box's `wall`.
- A parcel needs an item.
- The items seem too large if a measured one is larger than the inside of their box, or if their
  volumes add up to more. Nothing is then suggested and no item is named, and the command's last
  line says so, whatever the verdicts are. Otherwise they're trusted to fit the box that they came
  in, even if no layout is found.
- The parcel's own box and each box in stock may be used any number of times.
- Each service that refuses gets its suggestion, even if another service accepts the parcel.
- An item's `sides` are optional. A suggestion that depends on an unmeasured item going into a
  tighter box is made only if there's no other, and it says that the fit has to be tried.
- A suggestion prefers fewer parcels, then fewer oversize ones, and then smaller boxes. Where the
  fit has to be tried, it's the roomiest box that the service takes, and an unmeasured item may
  be put with measured ones that leave it very little room.
- In the usual report, an oversize parcel is offered one standard box that's sure to fit, and never
  a split. A plan may rebox or split any parcel.
- Sides go up to 1,000,000 mm. A weight, an amount or a parcel's number of items goes up to
  1,000,000,000.
- Items that share a name and have the same weight, sides and contents aren't different, so they
  aren't told apart. Nor are boxes that differ in nothing else.
- In what tells items apart, a name of goods has its spaces and invisible characters spelled out, as
  in `dry<U+00A0>ice`, if other goods in the parcel share that name or it has a semicolon.
- A catalog needs a service.
- Rates are bad input if a card has no bands, if its bands' weights don't strictly rise, if a
  country is unserved or on two of the service's cards, or if there's a surcharge on goods that the
  service doesn't carry. The message mentions `rates`.
- A heavier band may cost less than a lighter one. A card may list a country twice, or list none.
- An item is left out of a plan exactly when no service has a price for it alone, in a box that it's
  sure to fit, apart from services that ban its goods in the original parcel. Such items don't count
  toward the eight that get the cheapest plan there is.
- At equal prices, a plan prefers the parcel as packed, then fewer parcels, fewer oversize ones,
  less total outer volume, and earlier services. So does the price as packed.
- Of plans that tie on all else, the one with earlier services has more parcels by the catalog's
  first service, or failing that by its second, and so on.
- Of two boxes that are as good for a planned parcel, the original is used, or else the first in
  stock.
- A plan asks for the postcode for a service even if that service would still refuse the parcel, or
  be no cheaper, once it had one.
- Planned parcels follow the shipment's order of their first items, and items keep that order.
