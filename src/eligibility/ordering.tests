import ./layout { Block, Span }
import ./samples { carton, cube, parcel }

// Each letter is an item.
fn items_of(letters: Str) -> List<Item> { letters.char_list().map(letter => cube("{letter}", 1)) }

fn planned(letters: Str) -> Planned {
  packed = Packed {
    parcel: parcel(carton(9, 9, 9), items_of(letters)),
    is_oversize: false,
    fit: :as_before,
  }

  Planned { packed, service_at: 0, price: 0 }
}

fn ordered(listed: Str, parcels: Str) -> Text {
  in_order_of(items_of(listed), parcels.words().map(letters => planned(letters)))
    .map(each => each.packed.parcel.items.map(item => item.name).join(""))
    .join(" ")
}

test ordered {
  "abcde", "db eca" => "ace bd"
  "abcde", "e c"    => "c e"
  "aba", "aab"      => "aba"
  "abab", "bb aa"   => "aa bb"
  "abaca", "ca baa" => "ac baa"
  "a", ""           => ""
}

test "each item's place moves with it" {
  side = Span { start: 0, end: 1 }
  places = [0, 1, 2].map(start => Block { x: Span { start, end: start + 1 }, y: side, z: side })
  var shuffled = planned("cab")
  shuffled.packed.fit = :placed(places)
  expect in_order_of(items_of("abc"), [shuffled])[0].packed.fit
    == :placed([places[1], places[2], places[0]])
}
