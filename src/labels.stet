// What the report calls each item, box and service. Its name is enough, unless a different one
// has that name too.
import unicode
import ./eligibility/parcels { Carton, Goods, Item }
import ./eligibility/services { Service }

// Each set has the keys of the names that aren't enough.
pub type Labels {
  unclear_goods: Set<Text>,
  unclear_items: Set<Text>,
  unclear_boxes: Set<Text>,
  unclear_services: Set<Text>,
}

data Description { name: Text, details: Text }

pub fn Labels.new(items: [Item], boxes: [Carton], services: [Service]) -> Labels {
  var numbered = List<Description>()
  for at, service in services { numbered.push(describe_service(service, at)) }
  all_goods = items.flat_map(item => item.contents.keys())
  unclear_goods = unclear_names(all_goods.map(goods => Description { name: goods, details: goods }))
  Labels {
    unclear_items: unclear_names(items.map(item => describe_item(item, unclear_goods))),
    unclear_goods,
    unclear_boxes: unclear_names(boxes.map(describe_box)),
    unclear_services: unclear_names(numbered),
  }
}

pub fn Labels.item(self, item: Item) -> Text {
  describe_item(item, @unclear_goods).label(@unclear_items)
}

pub fn Labels.box(self, box: Carton) -> Text { describe_box(box).label(@unclear_boxes) }

// `at` is the service's position in the catalog.
pub fn Labels.service(self, service: Service, at: Size) -> Text {
  describe_service(service, at).label(@unclear_services)
}

fn describe_item(item: Item, unclear_goods: Set<Text>) -> Description {
  var details = "{item.grams} g"
  if item.sides is some(sides) { details += "; {sides}" }
  details += item.contents
    .map((goods, amount) => "; {goods_label(goods, unclear_goods)} {amount}")
    .sorted()
    .join("")

  // In a list of items, such a name would read as several, or as none.
  needs_quotes = item.name.contains(",") or item.name.is_blank()
  Description { name: if needs_quotes { "\"{item.name}\"" } else { item.name }, details }
}

// Goods may be all that tells two items apart, so they mustn't pass for others, or for several.
fn goods_label(goods: Goods, unclear_goods: Set<Text>) -> Text {
  if not unclear_goods.has(key(goods)) and not goods.contains(";") { return goods }
  goods.chars
    .map(char => if is_unseen(char) { "<U+{Int(char).hex(4).upper_ascii()}>" } else { "{char}" })
    .join("")
}

fn describe_box(box: Carton) -> Description {
  var details = "{box.sides}; {box.grams} g"
  if box.wall > 0 { details += "; wall {box.wall} mm" }
  if box.max_load_grams is some(load) { details += "; holds {load} g" }
  Description { name: box.name, details }
}

fn describe_service(service: Service, at: Size) -> Description {
  Description { name: service.name, details: "service {at + 1}" }
}

fn unclear_names(descriptions: [Description]) -> Set<Text> {
  var first_details = Map<Text, Text>(), unclear = Set<Text>()
  for description in descriptions {
    name = key(description.name)
    if first_details.get_or_insert(name, description.details) != description.details {
      _ = unclear.add(name)
    }
  }

  unclear
}

// Names that a reader could take for each other have the same key.
fn key(name: Str) -> Text {
  var seen = ""
  for char in name.chars {
    if not is_unseen(char) { seen.push_char(char) }
  }

  // Only some of the names with nothing to see are printed in quotes.
  if seen.is_empty() { `""` } else { unicode.name_key(seen) }
}

// U+2800 is the blank braille cell, and U+FFFD is printed in place of any control character.
fn is_unseen(char: Char) -> Bool {
  char.is_space()
    or unicode.is_default_ignorable(char)
    or unicode.category(char) is :control | :format
    or char is '\u{2800}' | '\u{fffd}'
}

fn Description.label(self, unclear: Set<Text>) -> Text {
  if unclear.has(key(@name)) { "{@name} [{@details}]" } else { @name }
}
