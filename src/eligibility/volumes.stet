// Shows that blocks which don't overlap have no more volume between them than their box. A region
// is cut into slices until it's one cubic millimeter, and at most one block can have that.
part of layout

pub spec fn volume_of(block: Block) -> Int {
  (block.x.end - block.x.start) * (block.y.end - block.y.start) * (block.z.end - block.z.start)
}

pub proof fn arrangement_fits_by_volume(blocks: [Block], inside: Sides) {
  require is_arrangement(blocks, inside)
  claim blocks.sum(block => volume_of(block)) <= rules.volume(inside)

  region_is_not_overfilled(blocks, inside, Block.whole(inside))
}

pub proof fn pair_fits_by_volume(a: Sides, b: Sides, inside: Sides) {
  require rules.can_lie_together(a, b, inside)
  claim rules.volume(a) + rules.volume(b) <= rules.volume(inside)

  if lay_pair(a, b, inside) is some((first, second)) {
    arrangement_fits_by_volume([first, second], inside)
  }
}

pub proof fn shape_fixes_size(block: Block, sides: Sides, inside: Sides) {
  require has_shape(block, sides), is_in_box(block, inside)
  claim volume_of(block) == rules.volume(sides)
  claim rules.is_no_larger(sides, inside)
}

spec fn shared_length(a: Span, b: Span) -> Int { max(0, min(a.end, b.end) - max(a.start, b.start)) }

spec fn shared_volume(a: Block, b: Block) -> Int {
  shared_length(a.x, b.x) * shared_length(a.y, b.y) * shared_length(a.z, b.z)
}

spec fn filled(blocks: [Block], region: Block) -> Int {
  blocks.sum(block => shared_volume(block, region))
}

spec fn reach(region: Block) -> Int {
  (region.x.end - region.x.start)
    + (region.y.end - region.y.start)
    + (region.z.end - region.z.start)
}

spec fn head(span: Span) -> Span { Span { start: span.start, end: span.start + 1 } }

spec fn tail(span: Span) -> Span {
  Span { start: min(span.start + 1, span.end - 1), end: span.end }
}

// Cuts a slice a millimeter thick off a region, across the first axis that's longer than that.
spec fn cut(region: Block) -> (Block, Block) {
  if region.x.end > region.x.start + 1 {
    (Block { ..region, x: head(region.x) }, Block { ..region, x: tail(region.x) })
  } else if region.y.end > region.y.start + 1 {
    (Block { ..region, y: head(region.y) }, Block { ..region, y: tail(region.y) })
  } else {
    (Block { ..region, z: head(region.z) }, Block { ..region, z: tail(region.z) })
  }
}

proof fn region_is_not_overfilled(blocks: [Block], inside: Sides, region: Block) {
  require is_arrangement(blocks, inside)
  claim filled(blocks, region) <= volume_of(region)
  decreases reach(region)

  if reach(region) == 3 {
    cell_is_used_at_most_once(blocks, inside, region)
  } else {
    (slice, rest) = cut(region)
    region_is_not_overfilled(blocks, inside, slice)
    region_is_not_overfilled(blocks, inside, rest)
    prove volume_of(region) == volume_of(slice) + volume_of(rest)
    prove every block in blocks {
      shared_volume(block, region) == shared_volume(block, slice) + shared_volume(block, rest)
    } by {
      cutting_loses_nothing(block, region)
    }
  }
}

proof fn cutting_loses_nothing(block: Block, region: Block) {
  require reach(region) > 3
  claim shared_volume(block, region)
    == shared_volume(block, cut(region).0) + shared_volume(block, cut(region).1)
}

proof fn cell_is_used_at_most_once(blocks: [Block], inside: Sides, cell: Block) {
  require is_arrangement(blocks, inside), reach(cell) == 3
  claim filled(blocks, cell) <= 1

  // Two blocks that both held the cell would overlap.
  prove blocks.count(block => block.contains(cell)) <= 1
}
