# Reviews

## 2027-01-07, at 990814b

No wrong verdict, suggestion or price was found. There's one bug, of speed.

### What was tried
- 8,000 random catalogs and shipments of 1 to 10 items, against a separate model, with many ties and
  values at a limit. They mixed exemptions, bans, missing and partial postcodes, `keep_apart`,
  surcharges and bands that get cheaper. Verdicts, suggested parcels, layouts, prices, items left
  out and the order of a plan all agreed. No plan for up to eight items was worse than the model's.
- Repeated keys and fields, a file cut short or given twice, deep nesting, `null`s, fractions,
  numbers out of range, line breaks in names, and items that share a name.
- Up to 1,000 items, 20 boxes, 10 services, 60 bands and 20,000 banned areas.

The library was only tried through the command.

### Bug: `--cheapest` takes minutes with a long list of bans and no postcode
The input is a carrier's list of 5,000 ZIP codes that it doesn't serve, and a shipment of eight
items with the optional postcode left out. This writes it:

```python
import json
def service(name, **more):
    card = {"countries": ["US"], "bands": [{"up_to_grams": 30000, "price": 500}]}
    return {"name": name, "countries": ["US"], "standard": {}, "rates": [card], **more}
bans = [{"country": "US", "postcode_prefix": str(50000 + i)} for i in range(5000)]
boxes = [{"name": f"b{i}", "sides": [200 + 20 * i] * 3} for i in range(10)]
services = [service("Ground"), service("Air", banned_areas=bans)]
json.dump({"boxes": boxes, "services": services}, open("catalog.json", "w"))
items = [{"name": f"i{i}", "grams": 500, "sides": [50, 50, 50]} for i in range(8)]
parcel = {"box": {"name": "own", "sides": [600, 400, 400]}, "items": items}
json.dump({"destination": {"country": "US"}, "parcel": parcel}, open("shipment.json", "w"))
```

The right answer is one parcel by Ground for 5.00, in about a second at most. The same shipment
takes 0.1 s with the postcode "10001", and 0.1 s for its verdicts with no postcode. README.md's
Speed section gives no warning about bans.

`tmp/main catalog.json shipment.json --cheapest` gave that answer after **161 s**. It took 6 s with
1,000 bans, 39 s with 2,500, and 260 s with 5,000 bans and 100 items. These ran beside other jobs.

The verdicts can be slow too, where the bans are on goods. With no postcode and eight items that
each hold those goods, 20,000 bans took 18 s. With 100 items, 2,000 bans took 2.7 s, and 20,000 were
stopped at 40 s.

### Known gaps, for the owner to decide
README.md or NOTES.md names each of these, so they aren't counted as bugs.

1. **A real address can get past a ban.** With a ban on US prefix "995" and length 5, "99501" is
   refused, but "99501-1234" is standard, even with formats for both. Nothing warns of it.
2. **So can a mistyped one.** Without formats, "8T1 5GS" and "GB-BT1 5GS" pass a ban on "BT", and
   "KW15 1" passes one on "KW15" with length 7. With the example's formats, "KW15 AA" still does.
3. **An exempt spray is left out because of a can that stays behind.** With only the example's Air,
   and `exempt_up_to` 50, a 30 ml spray and a 400 ml can for Belfast give "Plan: 0 parcels". Air
   would take the spray alone. This is the open question in NOTES.md.
4. **A missed fit can double the price.** Items of 200 x 150 x 100 and 250 x 50 x 50 mm fit side by
   side in a stock box of 300 x 200 x 100. Where that's the only box that a service takes, they're
   split into two, and the plan costs 10.00 and not 5.00.
5. **Beyond eight items, a plan may be dearer than it need be, and doesn't say so.** That was so for
   71 of 885 random plans of nine or ten items, at worst 7.00 against 2.00. With the example catalog
   the worst seen was 16.90 against 16.70.
6. **A fit to be tried may be hopeless.** A 300 x 200 x 99 mm book and an unmeasured duvet are
   offered one box of 300 x 200 x 100, with "Try the fit first".
7. **Items that can't fit their own box are trusted to.** Two 310 mm cubes, said to be in a box of
   600 x 400 x 400, are planned in that box with no notice.
8. **Ordinary cards slow a plan more than README.md suggests.** It gives 0.8 s for 100 items with 10
   services and 20 boxes, and only warns of a band for every gram. With a band for every 500 g up to
   30 kg, 100 items took up to 3.6 s, against 0.9 s with three bands. A thousand items with sides of
   5 to 41 mm took 54 s, against 4 s. With another such catalog they took 184 s.

## 2027-01-07, a second look, at 6cbc2b9

The code is the same as in the review above, so its bug still stands. This one looked elsewhere, and
found no wrong verdict, suggestion or price. There's a second bug of speed, and a rule in NOTES.md
that the program doesn't follow.

### What was tried
- The library, copied into a new project as README.md says. Its example runs, and its tests and
  proofs pass there. A caller of my own tried the price and format calls, no services, writing the
  types to JSON and reading them back, planning a planned parcel again, and an invalid edit.
- 2,195 changes of one value in the example files, to a wrong type, `null`, a list too long or too
  short, an unknown field, or a number that would wrap. No bad input was accepted.
- Links, pipes, a folder, a slow or closed standard input, swapped files, the program piped into
  itself, a byte order mark, UTF-16, Latin-1, and odd characters in names and postcodes.
- Inputs with a known answer: 3,000 cases of like items that fit a box in a plain grid, of which one
  was missed, and 3,998 small orders repeated two to six times, and then shuffled.
- Times for 4,000 like items, 400 thin rods or sheets, and 3,000 classes of goods, all under 3 s.
  Then long lists of bans with a full postcode.

### Bug 1: `--cheapest` takes minutes with long lists of bans, even with a postcode outside them
The review above found that a postcode made such a plan quick. That doesn't hold for a larger order
and cards with a band for every 500 g. Here 10 services each ban 5,000 ZIP codes, there are 20
boxes, and 100 items go to a ZIP code that nobody bans:

```python
import json
bands = [{"up_to_grams": 500 * i, "price": 470 + 30 * i} for i in range(1, 61)]
bans = [{"country": "US", "postcode_prefix": str(50000 + i)} for i in range(5000)]
services = [{"name": f"s{i}", "countries": ["US"], "standard": {}, "banned_areas": bans,
             "rates": [{"countries": ["US"], "bands": bands}]} for i in range(10)]
boxes = [{"name": f"b{i}", "sides": [200 + 20 * i] * 3} for i in range(20)]
json.dump({"boxes": boxes, "services": services}, open("catalog.json", "w"))
items = [{"name": f"i{i}", "grams": 250, "sides": [50, 50, 50]} for i in range(100)]
parcel = {"box": {"name": "own", "sides": [600, 400, 400]}, "items": items}
destination = {"country": "US", "postcode": "10001"}
json.dump({"destination": destination, "parcel": parcel}, open("shipment.json", "w"))
```

The right answer is one parcel by s0 for 19.70, in a few seconds at most, since no ban applies. It
takes 0.4 s with the bans taken out, and the verdicts take 0.03 s with them in. README.md gives 0.8 s
for 100 items with 10 services and 20 boxes, and no warning about bans.

`tmp/main catalog.json shipment.json --cheapest` gave that answer after **91 s**, and after **336 s**
with 20,000 bans. It took 13 s with only 3 services and 10 boxes, and 6 s with only three bands.
These ran one at a time.

### Bug 2 (small): NOTES.md and the program disagree on `max_load_grams`
NOTES.md says "A parcel's weight includes its box", and then "A parcel that's heavier than its own
box's `max_load_grams` is refused by every service". Take a box of 120 g with a `max_load_grams` of
5,000, and one item of 4,950 g. The parcel weighs 5,070 g, so by those words it's refused. The
program says `standard`. Its tests expect that a box's own weight isn't load, and an owner would
likely agree, so it may be the sentence that's wrong.

### More gaps, for the owner to decide
None of these breaks a stated rule. The numbers go on from the list above.

9. **Names that only look alike aren't told apart.** Take two 80 Wh items called "spare battery",
   two 20 Wh ones whose name has a no-break space instead, and a limit of 100 Wh. Both parcels of
   the split read `spare battery, spare battery`, so a packer may put 160 Wh in one. With a plain
   space in all four, each is printed with its `lithium_wh`.
10. **A plan never says that a postcode would help.** The example shipment costs 8.40 to "M1 1AA".
    With the postcode left out it costs 13.60, and with no Ground, the paint gets "No priced service
    is sure to take". Only the usual report asks for the postcode.
11. **The library can lose a misspelled limit.** README.md says that an unknown field is an error,
    and that the types can be read from JSON, but not that this takes `json.decode_strict`. With
    `json.decode`, a service with `"max_gram": 1` is read as having no weight limit.
12. **A hopeless fit can be offered in place of a likely one** (more on 6). A 2 kg unmeasured duvet
    and a 4 kg weight of 100 x 80 x 80 come in a box of 700 x 400 x 400, which is too long. In stock
    are a box of 600 x 400 x 400 that holds 5 kg, and one of 150 x 100 x 100. The suggestion is to
    try both items in the tiny one. A parcel each would give the duvet the large one.
13. **The example catalog's plans can be a third too dear** (more on 5). Five 800 g items of
    160 x 130 x 80 with 400 `aerosol_ml` and three 500 g ones of 200 x 100 x 40 with 50 `lithium_wh`
    go to "M1 1AA" for 8.40, from a box of 1800 x 1000 x 1000. Twice that order is planned at 22.00,
    and not 16.80. Of the 3,998 repeated orders, 51 cost more than their parts. Shuffling the items
    changed 17 totals, at worst between 8.40 and 11.50.
