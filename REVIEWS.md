# Reviews

## 2027-01-07, at 990814b

No wrong verdict, suggestion or price was found. There's one bug, of speed.

### What was tried
- 8,000 random catalogs and shipments of 1 to 10 items, against a separate model, with many ties and
  values at a limit. They mixed exemptions, bans, missing and partial postcodes, `keep_apart`,
  surcharges and bands that get cheaper. Verdicts, suggested parcels, layouts, prices, items left
  out and the order of a plan all agreed. No plan for up to eight items was worse than the model's.
- Repeated keys and fields, a file cut short or given twice, deep nesting, `null`s, fractions,
  numbers out of range, line breaks in names, and items that share a name.
- Up to 1,000 items, 20 boxes, 10 services, 60 bands and 20,000 banned areas.

The library was only tried through the command.

### Bug: `--cheapest` takes minutes with a long list of bans and no postcode
The input is a carrier's list of 5,000 ZIP codes that it doesn't serve, and a shipment of eight
items with the optional postcode left out. This writes it:

```python
import json
def service(name, **more):
    card = {"countries": ["US"], "bands": [{"up_to_grams": 30000, "price": 500}]}
    return {"name": name, "countries": ["US"], "standard": {}, "rates": [card], **more}
bans = [{"country": "US", "postcode_prefix": str(50000 + i)} for i in range(5000)]
boxes = [{"name": f"b{i}", "sides": [200 + 20 * i] * 3} for i in range(10)]
services = [service("Ground"), service("Air", banned_areas=bans)]
json.dump({"boxes": boxes, "services": services}, open("catalog.json", "w"))
items = [{"name": f"i{i}", "grams": 500, "sides": [50, 50, 50]} for i in range(8)]
parcel = {"box": {"name": "own", "sides": [600, 400, 400]}, "items": items}
json.dump({"destination": {"country": "US"}, "parcel": parcel}, open("shipment.json", "w"))
```

The right answer is one parcel by Ground for 5.00, in about a second at most. The same shipment
takes 0.1 s with the postcode "10001", and 0.1 s for its verdicts with no postcode. README.md's
Speed section gives no warning about bans.

`tmp/main catalog.json shipment.json --cheapest` gave that answer after **161 s**. It took 6 s with
1,000 bans, 39 s with 2,500, and 260 s with 5,000 bans and 100 items. These ran beside other jobs.

The verdicts can be slow too, where the bans are on goods. With no postcode and eight items that
each hold those goods, 20,000 bans took 18 s. With 100 items, 2,000 bans took 2.7 s, and 20,000 were
stopped at 40 s.

### Known gaps, for the owner to decide
README.md or NOTES.md names each of these, so they aren't counted as bugs.

1. **A real address can get past a ban.** With a ban on US prefix "995" and length 5, "99501" is
   refused, but "99501-1234" is standard, even with formats for both. Nothing warns of it.
2. **So can a mistyped one.** Without formats, "8T1 5GS" and "GB-BT1 5GS" pass a ban on "BT", and
   "KW15 1" passes one on "KW15" with length 7. With the example's formats, "KW15 AA" still does.
3. **An exempt spray is left out because of a can that stays behind.** With only the example's Air,
   and `exempt_up_to` 50, a 30 ml spray and a 400 ml can for Belfast give "Plan: 0 parcels". Air
   would take the spray alone. This is the open question in NOTES.md.
4. **A missed fit can double the price.** Items of 200 x 150 x 100 and 250 x 50 x 50 mm fit side by
   side in a stock box of 300 x 200 x 100. Where that's the only box that a service takes, they're
   split into two, and the plan costs 10.00 and not 5.00.
5. **Beyond eight items, a plan may be dearer than it need be, and doesn't say so.** That was so for
   71 of 885 random plans of nine or ten items, at worst 7.00 against 2.00. With the example catalog
   the worst seen was 16.90 against 16.70.
6. **A fit to be tried may be hopeless.** A 300 x 200 x 99 mm book and an unmeasured duvet are
   offered one box of 300 x 200 x 100, with "Try the fit first".
7. **Items that can't fit their own box are trusted to.** Two 310 mm cubes, said to be in a box of
   600 x 400 x 400, are planned in that box with no notice.
8. **Ordinary cards slow a plan more than README.md suggests.** It gives 0.8 s for 100 items with 10
   services and 20 boxes, and only warns of a band for every gram. With a band for every 500 g up to
   30 kg, 100 items took up to 3.6 s, against 0.9 s with three bands. A thousand items with sides of
   5 to 41 mm took 54 s, against 4 s. With another such catalog they took 184 s.
