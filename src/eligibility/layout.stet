// Finds places for items in a box, one item at a time. Items are rigid blocks that lie square to
// the walls. The first is turned again if the second needs that. Otherwise one that has been placed
// is never moved, so a tight arrangement of three or more may be missed.
part volumes

import ./rules
import ./sides { Orientation, Sides }

// A stretch of one axis, in millimeters from an inside corner of the box.
pub data Span { start: Offset, end: Offset } where start < end
pub type Offset = Int where 0 <= it <= 1_000_000

// x runs along the box's longest side, and z along its shortest.
pub data Block { x: Span, y: Span, z: Span }

pub type Layout {
  pub readonly inside: Sides,
  pub readonly placed: List<Block>,
  // The largest empty blocks, which may overlap each other.
  spaces: List<Block>,
}
  claim is_arrangement(@placed, @inside)
  claim every space in @spaces { is_empty_space(space, @placed, @inside) }
  claim if @placed.is_empty() { @spaces.size == 1 and is_whole_box(@spaces[0], @inside) }

// No block sticks out of the box, and no two overlap.
pub spec fn is_arrangement(blocks: [Block], inside: Sides) -> Bool {
  (every block in blocks { is_in_box(block, inside) }) and every i in 0..blocks.size {
    every j in 0..i { are_apart(blocks[i], blocks[j]) }
  }
}

pub spec fn has_shape(block: Block, sides: Sides) -> Bool {
  any turned in sides.orientations() {
    block.x.end == block.x.start + turned.x
      and block.y.end == block.y.start + turned.y
      and block.z.end == block.z.start + turned.z
  }
}

spec fn is_empty_space(space: Block, placed: [Block], inside: Sides) -> Bool {
  is_in_box(space, inside) and every block in placed { are_apart(space, block) }
}

spec fn is_in_box(block: Block, inside: Sides) -> Bool {
  block.x.end <= inside.longest and block.y.end <= inside.middle and block.z.end <= inside.shortest
}

spec fn is_whole_box(block: Block, inside: Sides) -> Bool {
  block.x.start == 0
    and block.y.start == 0
    and block.z.start == 0
    and block.x.end == inside.longest
    and block.y.end == inside.middle
    and block.z.end == inside.shortest
}

spec fn are_apart(a: Block, b: Block) -> Bool {
  a.x.end <= b.x.start
    or b.x.end <= a.x.start
    or a.y.end <= b.y.start
    or b.y.end <= a.y.start
    or a.z.end <= b.z.start
    or b.z.end <= a.z.start
}

pub fn Layout.new(inside: Sides) -> Layout {
  Layout { inside, placed: [], spaces: [Block.whole(inside)] }
}

// This is a measure of the memory that it takes.
internal fn Layout.block_count(self) -> Int { @placed.size + @spaces.size }

pub fn Layout.has_room_for(self, sides: Sides) -> Bool {
  claim if @placed.is_empty() { result == rules.is_no_larger(sides, @inside) }
  claim every first: Sides {
    if @placed.size == 1
        and has_shape(@placed[0], first)
        and rules.can_lie_together(first, sides, @inside) {
      result
    }
  }

  @spaces.any(space => space.can_hold(sides))
    or (@placed is [only] and lay_pair(only.sides(), sides, @inside) is not none)
}

// Puts an item in the lowest space that can hold it, or else lays it and the first one afresh.
pub fn Layout.place(edit self, sides: Sides) {
  proved require @has_room_for(sides)
  claim never panics
  claim @inside == old @inside
  claim @placed.size == (old @placed).size + 1
  claim every at, block in old @placed {
    every shape: Sides {
      if has_shape(block, shape) { has_shape(@placed[at], shape) }
    }
  }

  claim has_shape(@placed[@placed.size - 1], sides)
  claim @placed.sum(block => volume_of(block))
    == (old @placed).sum(block => volume_of(block)) + rules.volume(sides)
  claim rules.is_no_larger(sides, @inside)

  lowest = @spaces
    .filter(space => space.can_hold(sides))
    .min_by(space => (space.z.start, space.y.start, space.x.start))
  if lowest is some(space) {
    block = space.corner_for(sides)
    proof shape_fixes_size(block, sides, @inside)
    @occupy(block)
    return
  }

  first_sides = @placed[0].sides()
  (first, second) = lay_pair(first_sides, sides, @inside) else panic("the caller found room")
  proof shape_fixes_size(@placed[0], first_sides, @inside)
  proof shape_fixes_size(first, first_sides, @inside)
  proof shape_fixes_size(second, sides, @inside)
  self = Layout(@inside)
  @occupy(first)
  @occupy(second)
}

fn Layout.occupy(edit self, block: Block) {
  proved require is_empty_space(block, @placed, @inside)
  claim never panics
  claim @inside == old @inside and @placed == old @placed + [block]

  @spaces = spaces_around(@spaces, block)
  @placed.push(block)
}

// Tries each way of turning both items, with the first in a corner and the second against it.
fn lay_pair(a: Sides, b: Sides, inside: Sides) -> (Block, Block)? {
  claim never panics
  claim (result is not none) == rules.can_lie_together(a, b, inside)
  claim if result is some((first, second)) {
    has_shape(first, a)
      and has_shape(second, b)
      and is_in_box(first, inside)
      and is_in_box(second, inside)
      and are_apart(second, first)
  }

  whole = Block.whole(inside)
  for first in a.orientations() {
    for second in b.orientations() {
      if whole.side_by_side(first, second) is some(pair) { return pair }
    }
  }

  none
}

fn Block.side_by_side(self, a: Orientation, b: Orientation) -> (Block, Block)? {
  if not @has_room(a) or not @has_room(b) { return none }
  first = @corner(a)
  var rest = self
  if a.x + b.x <= @x.length() {
    rest.x.start = first.x.end
  } else if a.y + b.y <= @y.length() {
    rest.y.start = first.y.end
  } else if a.z + b.z <= @z.length() {
    rest.z.start = first.z.end
  } else {
    return none
  }

  (first, rest.corner(b))
}

// Turns the item whichever way would fit the most of its kind into this space.
fn Block.corner_for(self, sides: Sides) -> Block {
  proved require @can_hold(sides)
  claim never panics
  claim @contains(result) and has_shape(result, sides)

  turned = sides.orientations().filter(each => @has_room(each)).min_by(each => -@capacity(each))
    else panic("the space can hold the item")
  @corner(turned)
}

fn Block.corner(self, turned: Orientation) -> Block {
  Block { x: @x.first(turned.x), y: @y.first(turned.y), z: @z.first(turned.z) }
}

// Cuts a block out of the spaces, and drops any piece that lies within another space.
fn spaces_around(spaces: [Block], block: Block) -> List<Block> {
  claim are_remains(result, spaces, block)

  // Each piece lies against the block, so a space that contains it does too.
  var kept = List<Block>(), neighbors = List<Block>(), pieces = List<Block>()
  for space in spaces {
    invariant are_remains(kept, spaces, block) and are_remains(pieces, spaces, block)

    if not space.touches(block) {
      kept.push(space)
    } else if space.overlaps(block) {
      pieces += space.without(block)
    } else {
      kept.push(space)
      neighbors.push(space)
    }
  }

  for piece in pieces.sorted_by(each => -each.volume()) {
    if neighbors.any(space => space.contains(piece)) { continue }
    neighbors.push(piece)
    kept.push(piece)
  }

  kept
}

spec fn are_remains(pieces: [Block], spaces: [Block], block: Block) -> Bool {
  every piece in pieces {
    are_apart(piece, block) and any space in spaces { space.contains(piece) }
  }
}

// Lists what's left of this space on each of a block's six sides.
fn Block.without(self, block: Block) -> List<Block> {
  claim every piece in result { are_apart(piece, block) and @contains(piece) }

  @x.without(block.x).map(x => Block { ..self, x })
    + @y.without(block.y).map(y => Block { ..self, y })
    + @z.without(block.z).map(z => Block { ..self, z })
}

fn Block.whole(inside: Sides) -> Block {
  Block {
    x: Span { start: 0, end: inside.longest },
    y: Span { start: 0, end: inside.middle },
    z: Span { start: 0, end: inside.shortest },
  }
}

fn Block.sides(self) -> Sides {
  claim has_shape(self, result)
  claim every shape: Sides {
    if has_shape(self, shape) { identical(shape, result) }
  }

  Sides(@x.length(), @y.length(), @z.length())
}

fn Block.can_hold(self, sides: Sides) -> Bool {
  sides.orientations().any(turned => @has_room(turned))
}

fn Block.has_room(self, turned: Orientation) -> Bool {
  turned.x <= @x.length() and turned.y <= @y.length() and turned.z <= @z.length()
}

fn Block.capacity(self, turned: Orientation) -> Int {
  (@x.length() / turned.x) * (@y.length() / turned.y) * (@z.length() / turned.z)
}

fn Block.volume(self) -> Int { @x.length() * @y.length() * @z.length() }

// These tests are hard to predict, so `&` is quicker than `and`.
fn Block.overlaps(self, other: Block) -> Bool {
  @x.overlaps(other.x) & @y.overlaps(other.y) & @z.overlaps(other.z)
}

fn Block.touches(self, other: Block) -> Bool {
  @x.touches(other.x) & @y.touches(other.y) & @z.touches(other.z)
}

fn Block.contains(self, other: Block) -> Bool {
  @x.contains(other.x) & @y.contains(other.y) & @z.contains(other.z)
}

fn Span.length(self) -> Int { @end - @start }
fn Span.first(self, length: Int) -> Span { Span { start: @start, end: @start + length } }
fn Span.overlaps(self, other: Span) -> Bool { (@start < other.end) & (other.start < @end) }
fn Span.touches(self, other: Span) -> Bool { (@start <= other.end) & (other.start <= @end) }
fn Span.contains(self, other: Span) -> Bool { (@start <= other.start) & (other.end <= @end) }

fn Span.without(self, other: Span) -> List<Span> {
  var rest = List<Span>()
  if @start < other.start {
    rest.push(Span { start: @start, end: min(@end, other.start) })
  }

  if other.end < @end { rest.push(Span { start: max(@start, other.end), end: @end }) }
  rest
}
