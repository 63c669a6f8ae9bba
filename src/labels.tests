import ./eligibility/samples { carton, ground, holding, item }

// Lists each character that Unicode calls a space, a control, a format or ignorable.
fn unseen_chars() -> List<Char> {
  var all: List<Char> = ['\u{2800}']  // The blank braille cell has none of those properties.
  for property in ["White_Space", "Cc", "Cf", "Default_Ignorable_Code_Point"] {
    ranges = unicode.property_ranges(property) else panic("that's a property")
    for range in ranges.chunks(2) {
      for code in range[0]..=range[1] {
        all.push(Char.of(u32(code)) else panic("it's no surrogate"))
      }
    }
  }

  all
}

// The two names are given to two items, two boxes and two services, which differ otherwise too.
fn labels_of(first: Str, second: Str) -> List<Text> {
  items = [item(first, 1), item(second, 2)]
  boxes = [Carton { ..carton(1, 1, 1), name: first }, Carton { ..carton(2, 2, 2), name: second }]
  services = [Service { ..ground(), name: first }, Service { ..ground(), name: second }]
  labels = Labels(items, boxes, services)
  items.map(each => labels.item(each))
    + boxes.map(box => labels.box(box))
    + [labels.service(services[0], 0), labels.service(services[1], 1)]
}

fn expect_told_apart(first: Str, second: Str) {
  labels = labels_of(first, second)
  expect labels[0].ends_with(" [1 g]") and labels[1].ends_with(" [2 g]")
  expect labels[2..] == [
    "{first} [1 x 1 x 1 mm; 0 g]",
    "{second} [2 x 2 x 2 mm; 0 g]",
    "{first} [service 1]",
    "{second} [service 2]",
  ]
}

test "no space or invisible character makes a name its own" {
  (before, after) = each(("", "ab"), ("a", "b"), ("a,b", ""), ("", ""))
  for unseen in unseen_chars() {
    expect_told_apart("{before}{after}", "{before}{unseen}{after}")
  }
}

test "nor does any mix of them" (first: List<u16>, second: List<u16>) {
  unseen = unseen_chars()
  spellings = [first, second].map(picks => {
    "e" + picks.map(pick => "{unseen[pick % unseen.size]}").join("") + "\u{301}"
  })

  expect_told_apart(spellings[0], each(spellings[1], "\u{c9}"))
}

test "names that are printed the same are told apart" {
  expect_told_apart("a\t", each("a\u{1}", "a\u{fffd}"))
  expect labels_of(each("", "\u{a0}"), `""`)[1] == `"" [2 g]`
}

test "a name that's seen to differ is enough" {
  (first, second) = each(("a b", "a-b"), ("e", "\u{e9}"), ("a\u{a0}b", "a\u{a0}c"), ("12", `12"`))
  expect labels_of(first, second) == [first, second, first, second, first, second]
}

fn as_seen(label: Str, unseen: Set<Char>) -> List<Char> {
  label.char_list().filter(each => not unseen.has(each))
}

fn cell_labels(first: Item, second: Item) -> List<Text> {
  cells = [Item { ..first, name: "cell" }, Item { ..second, name: "cell\u{a0}" }]
  labels = Labels(cells, [], [])
  cells.map(cell => labels.item(cell))
}

test "items whose goods only look alike are told apart too" {
  unseen = Set.of(unseen_chars())
  for char in unseen {
    labels = cell_labels(holding("dry ice", 1), holding("dry{char}ice", 1))
    expect (as_seen(labels[0], unseen) == as_seen(labels[1], unseen)) == (char == ' ')
  }

  var both = holding("a", 1)
  both.contents["b"] = 2
  labels = cell_labels(both, holding("a 1; b", 2))
  expect as_seen(labels[0], unseen) != as_seen(labels[1], unseen)
}

test "goods are printed as they're spelled, if no others look like them" {
  expect cell_labels(holding("dry ice", 1), holding("wet\u{a0}ice", 1))
    == ["cell [100 g; dry ice 1]", "cell\u{a0} [100 g; wet\u{a0}ice 1]"]
}
