import ./eligibility/groups { Fit }
import ./eligibility/layout { Span }
import ./eligibility/samples { carton, cube, item, parcel }
import ./eligibility/sides { Sides }

fn packed(name: Str, items: [Item], is_oversize: Bool, fit: Fit) -> Packed {
  var box = carton(300, 200, 100)
  box.name = name
  Packed { parcel: parcel(box, items), is_oversize, fit }
}

fn refusal(suggestion: Suggestion, shows_layout: Bool = false) -> Text {
  verdict = Verdict.refused([:too_small(Sides(140, 90, 10))])
  report("Post", Advice { verdict, suggestion }, Labels([], [], []), shows_layout)
}

test "each suggested parcel is labeled with its own size" {
  split = [
    packed("tube", [item("rod", 1)], true, :as_before),
    packed("flat", [item("map", 1), item("pen", 1)], false, :as_before),
    packed("crate", [item("vase", 1)], true, :as_before),
  ]
  expect refusal(:repack(split)) == """
    Post: refused
      - is below the minimum of 140 x 90 x 10 mm
      Split into 3 parcels:
        tube (oversize): rod
        flat (standard): map, pen
        crate (oversize): vase

    """
}

test "a parcel's label doesn't depend on how its fit is known" {
  side = Span { start: 0, end: 10 }
  fit: Fit = each(:as_before, :placed([Block { x: side, y: side, z: side }]), :untried)
  (is_oversize, label) = each((true, "oversize"), (false, "standard"))
  text = refusal(:repack([packed("tube", [cube("die", 10)], is_oversize, fit)]), each(true, false))
  expect text.lines()[3] == "    tube ({label}): die"
}

test "only the untried parcel has a warning, which names just its unmeasured items" {
  split = [
    packed("tube", [item("rod", 1)], false, :as_before),
    packed("flat", [item("coat", 1), cube("die", 10), item("hat", 1)], true, :untried),
  ]
  expect refusal(:repack_if_it_fits(split), each(true, false)) == """
    Post: refused
      - is below the minimum of 140 x 90 x 10 mm
      Split into 2 parcels:
        tube (standard): rod
        flat (oversize): coat, die, hat
          Try the fit first. No sides were given for: coat, hat

    """
}

test "every item that's in the way is named" {
  expect refusal(:blocked_by([item("anvil", 1), item("pole", 1)])).lines()[2]
    == "  No box will do, even alone, for: anvil, pole"
}

test pounds {
  0             => "0.00"
  5             => "0.05"
  1360          => "13.60"
  1_000_000_000 => "10000000.00"
}
