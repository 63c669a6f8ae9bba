// What the report calls each item, box and service. Its name is enough, unless a different one
// has that name too.
import printf { replace_control_chars }
import unicode
import ./eligibility/parcels { Carton, Item }
import ./eligibility/services { Service }

// Each set has the keys of the names that aren't enough.
pub type Labels { unclear_items: Set<Text>, unclear_boxes: Set<Text>, unclear_services: Set<Text> }

data Description { name: Text, details: Text }

pub fn Labels.new(items: [Item], boxes: [Carton], services: [Service]) -> Labels {
  var numbered = List<Description>()
  for at, service in services { numbered.push(describe_service(service, at)) }
  Labels {
    unclear_items: unclear_names(items.map(describe_item)),
    unclear_boxes: unclear_names(boxes.map(describe_box)),
    unclear_services: unclear_names(numbered),
  }
}

pub fn Labels.item(self, item: Item) -> Text { describe_item(item).label(@unclear_items) }
pub fn Labels.box(self, box: Carton) -> Text { describe_box(box).label(@unclear_boxes) }

// `at` is the service's position in the catalog.
pub fn Labels.service(self, service: Service, at: Size) -> Text {
  describe_service(service, at).label(@unclear_services)
}

fn describe_item(item: Item) -> Description {
  var details = "{item.grams} g"
  if item.sides is some(sides) { details += "; {sides}" }
  details += item.contents.map((goods, amount) => "; {goods} {amount}").sorted().join("")

  // In a list of items, such a name would read as several, or as none.
  needs_quotes = item.name.contains(",") or item.name.is_blank()
  Description { name: if needs_quotes { "\"{item.name}\"" } else { item.name }, details }
}

fn describe_box(box: Carton) -> Description {
  var details = "{box.sides}; {box.grams} g"
  if box.wall > 0 { details += "; wall {box.wall} mm" }
  if box.max_load_grams is some(load) { details += "; holds {load} g" }
  Description { name: box.name, details }
}

fn describe_service(service: Service, at: Size) -> Description {
  Description { name: service.name, details: "service {at + 1}" }
}

fn unclear_names(descriptions: [Description]) -> Set<Text> {
  var first_details = Map<Text, Text>(), unclear = Set<Text>()
  for description in descriptions {
    key = description.key()
    if first_details.get_or_insert(key, description.details) != description.details {
      _ = unclear.add(key)
    }
  }

  unclear
}

// Names that a reader could take for each other have the same key.
fn Description.key(self) -> Text {
  unicode.name_key(replace_control_chars(@name).replace(" ", ""))
}

fn Description.label(self, unclear: Set<Text>) -> Text {
  if unclear.has(@key()) { "{@name} [{@details}]" } else { @name }
}
