// The holes in a survey, grouped so that a triangle is only compared with those that are near it.
import sorted
import ./bounds { Bounds, middle_of }
import ./point { Point }
import ./ring { Ring, may_enter }
import ./strip { Slant, Strip }

// The holes are halved into ever smaller groups, down to lone ones. Each group is listed just ahead
// of those that are inside it.
pub type Holes { rings: List<Ring>, groups: List<Group> }

// A group's holes are all inside its bounds, and inside its strip if it has one. `after` is the
// position of the next group that isn't inside this one.
data Group { bounds: Bounds, strip: Strip?, lone_hole: Size?, after: Size }

// A hole that's being put into groups. `extent` is its bounds along the slant of its latest group,
// or its upright ones if that has none.
data Member { hole: Size, bounds: Bounds, slant: Slant?, extent: Bounds }

pub fn Holes.of(take rings: List<Ring>) -> Holes {
  var members = List.filled_by(rings.size, hole => {
    bounds = rings[hole].bounds()
    Member { hole, bounds, slant: Slant.of(rings[hole].points, bounds), extent: bounds }
  })

  var holes = Holes { rings, groups: [] }
  if not members.is_empty() { holes.add_group(edit members) }
  holes
}

pub fn Holes.is_empty(self) -> Bool { @rings.is_empty() }

// The corners have to run counterclockwise. `around` is their bounds.
pub fn Holes.share_area_with(self, corners: [Point; 3], around: Bounds) -> Bool {
  var at = 0
  while @groups.get(at) is some(group) {
    if not group.may_reach(corners, around) {
      at = group.after
      continue
    }

    if group.lone_hole is some(hole) and @rings[hole].placing(corners, around) is not :outside {
      return true
    }

    at += 1
  }

  false
}

fn Group.may_reach(self, corners: [Point; 3], around: Bounds) -> Bool {
  if not @bounds.meets(around) { return false }
  if @strip is some(strip) and strip.misses(corners) { return false }

  // Only a triangle whose bounds take in the whole group is large enough to be worth a closer look.
  not (around.has(@bounds.low) and around.has(@bounds.high)) or may_enter(@bounds, corners)
}

fn Holes.add_group(edit self, edit members: [Member]) {
  decreases members.size

  bounds = Bounds.of_all(members, member => member.bounds)
  slant = main_slant(members, bounds)
  for edit member in members {
    member.extent = slant?.bounds_of(@rings[member.hole].points) else member.bounds
  }

  strip = slant?.strip_over(Bounds.of_all(members, member => member.extent))
  lone_hole = if members is [only] { some(only.hole) } else { none }
  @groups.push(Group { bounds, strip, lone_hole, after: @groups.size + 2 * members.size - 1 })
  if members.size < 2 { return }

  middle = middle_of(0, members.size)
  if is_best_halved_by_x(members) {
    sorted.select_nth(edit members, middle, (a, b) => a.extent.low.x < b.extent.low.x)
  } else {
    sorted.select_nth(edit members, middle, (a, b) => a.extent.low.y < b.extent.low.y)
  }

  @add_group(edit members[..middle])
  @add_group(edit members[middle..])
}

// Returns the slant of the longest hole that has one, unless that's short beside the whole group.
fn main_slant(members: [Member], bounds: Bounds) -> Slant? {
  longest = try members.filter_map(member => member.slant).max_by(slant => slant.length)
  if 4.0 * longest.length < bounds.shorter_side() { none } else { longest }
}

// Halves overlap the least in the direction where the holes are spread over the most of their own
// lengths. The answer only affects the speed.
fn is_best_halved_by_x(members: [Member]) -> Bool {
  spread = Bounds.of_all(members, member => Bounds.of(member.extent.low)).size()
  var usual = Point { x: 0, y: 0 }
  for member in members { usual += member.extent.size() / F64(members.size) }

  // Holes that are piled up in y can't be parted by it.
  if spread.y < usual.y { return true }

  // A triangle has some size too, so a hole that's a mere sliver counts as thicker than it is.
  margin = min(spread.x, spread.y) / F64(members.size).sqrt()
  spread.x / (usual.x + margin) >= spread.y / (usual.y + margin)
}
