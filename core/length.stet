// Callers give lengths as floats, in millimeters. Everything that reaches the program is a whole
// number of nanometers, so that it can be compared and written exactly.

pub const nanometers_per_mm = 1_000_000

// This is 1,000 km, which is about as far as an F64 can still tell one nanometer from the next.
pub const longest = 1_000_000_000_000_000

pub type Length = Int where -longest <= it <= longest

// Returns none for a NaN, an infinity, or more than a Length can hold.
pub fn from_mm(mm: F64) -> Length? {
  claim if result is some(length) { (F64(length) - mm * 1e6).abs() <= 1.0 }
  claim if mm.abs() <= 1e9 { result is not none }

  (mm * F64(nanometers_per_mm)).round().to_int(-longest, longest)
}

// Says whether it's below 0 to the nearest nanometer, even if it's more than a Length can hold.
pub fn is_negative(mm: F64) -> Bool {
  claim result == (mm * 1e6 < -0.5 or from_mm(mm) == -1)

  mm < 0.0 and from_mm(mm) != 0
}

pub fn to_mm(nanometers: Int) -> F64 { F64(nanometers) / F64(nanometers_per_mm) }

// A place in millimeters. With X to the right and Y up, positive angles turn counterclockwise.
pub data Point { x: F64, y: F64 }

pub fn Point.new(x: F64, y: F64) -> Point { Point { x, y } }

// A place in nanometers.
pub data Position { x: Length, y: Length }

pub fn Position.from_point(point: Point) -> Position? {
  claim (result is none) == (from_mm(point.x) is none or from_mm(point.y) is none)
  claim if result is some(position) {
    from_mm(point.x) == position.x and from_mm(point.y) == position.y
  }

  Position { x: try from_mm(point.x), y: try from_mm(point.y) }
}

// A rectangle in nanometers, which includes its edges.
pub data Bounds { left: Int, bottom: Int, right: Int, top: Int }

pub fn Bounds.around(position: Position) -> Bounds {
  Bounds { left: position.x, bottom: position.y, right: position.x, top: position.y }
}

pub fn Bounds.union(self, other: Bounds) -> Bounds {
  Bounds {
    left: min(@left, other.left),
    bottom: min(@bottom, other.bottom),
    right: max(@right, other.right),
    top: max(@top, other.top),
  }
}

pub fn Bounds.contains(self, other: Bounds) -> Bool {
  @left <= other.left and other.right <= @right and @bottom <= other.bottom and other.top <= @top
}

pub fn Bounds.has(self, position: Position) -> Bool {
  @left <= position.x <= @right and @bottom <= position.y <= @top
}

// A rectangle in millimeters, from its corner with the least X and Y to the one with the most.
pub data Rectangle { min: Point, max: Point }

pub fn Rectangle.sized(width: F64, height: F64) -> Rectangle {
  Rectangle { min: Point(0.0, 0.0), max: Point(width, height) }
}

pub fn Bounds.to_rectangle(self) -> Rectangle {
  Rectangle { min: Point(to_mm(@left), to_mm(@bottom)), max: Point(to_mm(@right), to_mm(@top)) }
}
