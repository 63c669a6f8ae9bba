# Notes

## Open questions
None.

## Rules that must always hold
1. A valid shipment always gets an answer.
2. A service never accepts a parcel that breaks one of its limits, and never refuses one that meets
   them all.
3. Neither the order of a box's sides nor the sides of the items ever change a verdict or its
   reasons.
4. A destination ban can't be overcome by repacking. An exemption lifts only its own allowance's
   banned areas, and no other limit.
5. Where a country has formats, the command gives no verdict for a postcode that fits none.
6. In a valid catalog, a banned area that doesn't apply to the shipment never changes an answer, and
   nor do formats that the postcode fits. Rates never change the usual report.
7. A suggestion or a plan has every original item exactly once, apart from those that a plan names
   as left out. Each of its parcels passes the same checks as any other.
8. Items are never said to fit a box when they don't, given that they fit their own. No suggested or
   planned parcel has a measured item, or a total volume, too large for its box, and each planned
   one is sure to fit.
9. Two measured items that can lie square in a box together are always found to fit it.
10. Each planned parcel costs what its card says, and the total is their sum. However many items
    there are, that's never more than for the parcel as packed, or for any suggestion in the usual
    report that's sure to fit and fully priced.
11. Different items whose names differ only by spaces or invisible characters never print alike.

## Other rules
These are the ones that neither SPEC.md nor README.md gives.

### Limits
- A value exactly at a limit is within it. A limit or an `exempt_up_to` of `null` counts as left
  out.
- The length is the longest side, and the girth is twice the sum of the other two.
- The `oversize` limits replace the `standard` ones, and inherit none of them. Weight and minimum
  size are the same for both.
- A parcel's weight includes its box, but a box's `max_load_grams` limits just the items' weight. A
  parcel whose items weigh more than that is refused by every service.
- Goods that a service doesn't list in `carries` are refused. Their names have to match exactly.

### Bans and postcodes
- Countries and postcodes ignore case. Postcodes also ignore spaces and hyphens, which
  `postcode_length` doesn't count.
- With no postcode, every ban on a part of that country applies, and the reason asks for one.
- A postcode that stops short of a ban's prefix, as "KW1" does of KW15, is refused with a request
  for the full postcode. "KW15" itself is plainly banned, and only gets that request if the ban has
  a longer `postcode_length`. Any other postcode is taken to be complete.
- A plan asks for the postcode for a service even if that service would still refuse the parcel, or
  be no cheaper, once it had one.
- The total that an exemption is judged by includes items that a plan sends by another service or
  leaves out. So a small spray beside a large can isn't exempt.

### Suggestions and plans
- Each service that refuses gets its suggestion, even if another service accepts the parcel.
- An item is never divided, and lies square to the walls of a tighter box. Padding belongs in its
  `sides` or the box's `wall`.
- Items that don't seem too large are trusted to fit their own box, even if no layout is found.
- The parcel's own box and each box in stock may be used any number of times.
- Items that are left out of a plan don't count toward the eight that get the cheapest plan there
  is.
- At equal prices, a plan prefers the parcel as packed, then fewer parcels, fewer oversize ones and
  less total outer volume. After that, it prefers more parcels by the catalog's first service, or
  failing that by its second, and so on. Of two boxes that are as good for a parcel, it uses the
  original, or else the first in stock.
- Planned parcels follow the shipment's order of their first items, and items keep that order.

### Names
- Items that share a name and have the same weight, sides and contents aren't different, so they
  aren't told apart. Nor are boxes that differ in nothing else.
- In what tells items apart, a name of goods has its spaces and invisible characters spelled out, as
  in `dry<U+00A0>ice`, if other goods in the parcel share that name or it has a semicolon.

### Bad input
- A catalog needs a service, and a parcel needs an item.
- Sides go up to 1,000,000 mm. A weight, an amount or a parcel's number of items goes up to
  1,000,000,000.
- Each pair in `keep_apart` has to be two different goods that the service carries.
- An area's `postcode_prefix` can't be longer than its `postcode_length`.
- A mistake in a banned area is bad input wherever the shipment is going, and whether the area bans
  everything or one class of goods. If it's outside its service's `countries`, the message gives the
  service's position and name.
- A postcode format needs at least one `A`, `9` or `?`, and can have nothing else but spaces and
  hyphens, not even a small `a`. A list of formats can't be empty, and a country can't be given
  twice, in whatever case. If no service serves it, the message gives that country.
- A postcode has to fit a format from end to end. If it fits none, the message gives its country,
  and the postcode in capitals without spaces or hyphens. One that's blank, or has anything but
  ASCII letters, digits, spaces and hyphens, is bad input in every country, with a message that just
  names the field.
- Rates are bad input if a card has no bands, if its bands' weights don't strictly rise, if a
  country is unserved or on two of the service's cards, or if there's a surcharge on goods that the
  service doesn't carry. The message mentions `rates`. But a heavier band may cost less than a
  lighter one, and a card may list a country twice, or list none.
