// The size of a box, an item or a carrier's limit, whichever way it's turned.

// The upper limit is a kilometer, which keeps a volume within an Int.
pub type Millimeters = Int where 1 <= it <= 1_000_000

// The sides are sorted as they come in, so no other code can depend on the order they were listed.
pub type Sides {
  pub readonly longest: Millimeters,
  pub readonly middle: Millimeters,
  pub readonly shortest: Millimeters,
} where shortest <= middle <= longest

// One way of turning something: how far it reaches along each axis.
pub data Orientation { x: Millimeters, y: Millimeters, z: Millimeters }

pub Sides is Equal

pub Sides is StandIn {
  fn stand_in(self) -> [Millimeters; 3] { [@longest, @middle, @shortest] }

  fn from_stand_in(take listed: [Millimeters; 3]) -> Sides? {
    Sides(listed[0], listed[1], listed[2])
  }
}

pub Sides is Shown {
  fn text(self) -> Text { "{@longest} x {@middle} x {@shortest} mm" }
}

pub fn Sides.new(a: Millimeters, b: Millimeters, c: Millimeters) -> Sides {
  claim result.orientations().has(Orientation { x: a, y: b, z: c })

  longest = max(a, max(b, c))
  shortest = min(a, min(b, c))
  Sides { longest, middle: a + b + c - longest - shortest, shortest }
}

pub proof fn order_of_sides_is_forgotten(a: Millimeters, b: Millimeters, c: Millimeters) {
  claim identical(Sides(a, b, c), Sides(a, c, b))
  claim identical(Sides(a, b, c), Sides(b, a, c))
  claim identical(Sides(a, b, c), Sides(b, c, a))
  claim identical(Sides(a, b, c), Sides(c, a, b))
  claim identical(Sides(a, b, c), Sides(c, b, a))
}

// Lists the six ways to turn it, flattest first.
pub fn Sides.orientations(self) -> [Orientation; 6] {
  [
    Orientation { x: @longest, y: @middle, z: @shortest },
    Orientation { x: @middle, y: @longest, z: @shortest },
    Orientation { x: @longest, y: @shortest, z: @middle },
    Orientation { x: @shortest, y: @longest, z: @middle },
    Orientation { x: @middle, y: @shortest, z: @longest },
    Orientation { x: @shortest, y: @middle, z: @longest },
  ]
}

pub fn Sides.fits_within(self, outer: Sides) -> Bool {
  claim result
    == (@longest <= outer.longest and @middle <= outer.middle and @shortest <= outer.shortest)

  @orientations().any(turned => {
    turned.x <= outer.longest and turned.y <= outer.middle and turned.z <= outer.shortest
  })
}

// Carriers call the longest side the length, and measure the girth around the other two.
pub fn Sides.girth(self) -> Int { 2 * (@middle + @shortest) }

pub fn Sides.volume(self) -> Int { @longest * @middle * @shortest }
