// Upright rectangles, which let a search pass over whatever is far away.
import ./point { Point, every_side, turns_left }

// The rectangle includes its edges.
pub data Bounds { low: Point, high: Point }

pub fn Bounds.of(point: Point) -> Bounds { Bounds { low: point, high: point } }
pub fn Bounds.between(a: Point, b: Point) -> Bounds { Bounds.of(a).union(Bounds.of(b)) }

// There has to be at least one item.
pub fn Bounds.of_all<T>(items: [T], bounds_of: fn(T) -> Bounds) -> Bounds {
  var all = bounds_of(items[0])
  for item in items[1..] { all = all.union(bounds_of(item)) }
  all
}

pub fn Bounds.size(self) -> Point { @high - @low }
pub fn Bounds.shorter_side(self) -> F64 { min(@size().x, @size().y) }

pub fn Bounds.union(self, other: Bounds) -> Bounds {
  Bounds {
    low: Point { x: min(@low.x, other.low.x), y: min(@low.y, other.low.y) },
    high: Point { x: max(@high.x, other.high.x), y: max(@high.y, other.high.y) },
  }
}

pub fn Bounds.has(self, point: Point) -> Bool {
  @low.x <= point.x <= @high.x and @low.y <= point.y <= @high.y
}

pub fn Bounds.meets(self, other: Bounds) -> Bool {
  @low.x <= other.high.x
    and other.low.x <= @high.x
    and @low.y <= other.high.y
    and other.low.y <= @high.y
}

// A long, slanting triangle fills little of its own bounds. This is false if the rectangle is all
// beyond one of its sides, and so can't reach inside it. The corners have to run counterclockwise.
pub inline fn Bounds.may_enter(self, corners: [Point; 3]) -> Bool {
  if @has(corners[0]) { return true }
  every_side(corners, (a, b) => turns_left(a, b, @corner_left_of(a, b)))
}

// Returns the corner that's farthest to the left, looking from one point toward the other.
fn Bounds.corner_left_of(self, from: Point, to: Point) -> Point {
  Point {
    x: if from.y < to.y { @low.x } else { @high.x },
    y: if from.x < to.x { @high.y } else { @low.y },
  }
}

// The bounds of a list of things, best ordered so that neighbors are close. A search halves the
// list into ever shorter runs, and passes over a run that's far away. No two runs are halved at the
// same item, so `runs` keeps the bounds of each at that item's position.
pub type BoundsTree { items: List<Bounds>, runs: List<Bounds> }

pub fn BoundsTree.of(take items: List<Bounds>) -> BoundsTree {
  var tree = BoundsTree { runs: copy items, items }
  tree.measure(0, tree.items.size)
  tree
}

pub fn middle_of(first: Size, stop: Size) -> Size { first + (stop - first) / 2 }

fn BoundsTree.measure(edit self, first: Size, stop: Size) {
  decreases stop - first

  if stop - first < 2 { return }
  middle = middle_of(first, stop)
  @measure(first, middle)
  @measure(middle, stop)
  @runs[middle] = @run(first, middle).union(@run(middle, stop))
}

// The run has to be the whole list, or come from halving it at `middle_of` some number of times.
pub fn BoundsTree.run(self, first: Size, stop: Size) -> Bounds {
  if stop - first < 2 { @items[first] } else { @runs[middle_of(first, stop)] }
}

// Whether the item at any position is wanted. Runs whose bounds aren't near are passed over.
pub fn BoundsTree.any(self, is_near: fn(Bounds) -> Bool, is_wanted: fn(Size) -> Bool) -> Bool {
  not @items.is_empty() and @any_in(0, @items.size, is_near, is_wanted)
}

fn BoundsTree.any_in(
  self,
  first: Size,
  stop: Size,
  is_near: fn(Bounds) -> Bool,
  is_wanted: fn(Size) -> Bool,
) -> Bool {
  decreases stop - first

  if not is_near(@run(first, stop)) { return false }
  if stop - first < 2 { return is_wanted(first) }
  middle = middle_of(first, stop)
  @any_in(first, middle, is_near, is_wanted) or @any_in(middle, stop, is_near, is_wanted)
}
