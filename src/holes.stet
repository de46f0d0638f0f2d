// The holes in a survey, grouped so that a triangle is only compared with those that are near it.
//
// A `BoundsTree` wouldn't do. It keeps its items in the order given, which suits a ring's sides,
// but holes come in any order. And it only has upright bounds, which for a slanting ditch take in
// most of the survey.
import sorted
import ./bounds { Bounds, middle_of }
import ./point { Point }
import ./ring { Ring }
import ./strip { Extent, Offset, Slant, Strip }

// The holes are halved into ever smaller groups, down to lone ones. Each group is listed just ahead
// of those that are inside it.
pub type Holes { rings: List<Ring>, groups: List<Group> }

// A group's holes are all inside its bounds, and inside its strip if it has one. `after` is the
// position of the next group that isn't inside this one.
data Group { bounds: Bounds, strip: Strip?, lone_hole: Size?, after: Size }

// A hole that's being put into groups. Each group has its own direction, which is a slant or else
// the x axis, so each measures `extent` again before it's halved. That's kept here so that it moves
// with the hole while they're reordered, since measuring it visits all of the hole's points.
data Member { hole: Size, bounds: Bounds, slant: Slant?, extent: Extent }

pub fn Holes.of(take rings: List<Ring>) -> Holes {
  var members = List.filled_by(rings.size, hole => {
    bounds = rings[hole].bounds()
    Member {
      hole,
      bounds,
      slant: Slant.of(rings[hole].points, bounds),
      extent: Extent.upright(bounds),
    }
  })

  var holes = Holes { rings, groups: [] }
  if not members.is_empty() { holes.add_group(edit members) }
  holes
}

pub fn Holes.is_empty(self) -> Bool { @rings.is_empty() }

// The corners have to run counterclockwise. `around` is their bounds.
pub fn Holes.share_area_with(self, corners: [Point; 3], around: Bounds) -> Bool {
  var at = 0
  while @groups.get(at) is some(group) {
    if not group.may_reach(corners, around) {
      at = group.after
      continue
    }

    if group.lone_hole is some(hole) and @rings[hole].placing(corners, around) is not :outside {
      return true
    }

    at += 1
  }

  false
}

fn Group.may_reach(self, corners: [Point; 3], around: Bounds) -> Bool {
  if not @bounds.meets(around) { return false }
  if @strip is some(strip) and strip.misses(corners) { return false }

  // Only a triangle whose bounds take in the whole group is large enough to be worth a closer look.
  not (around.has(@bounds.low) and around.has(@bounds.high)) or @bounds.may_enter(corners)
}

fn Holes.add_group(edit self, edit members: [Member]) {
  decreases members.size

  bounds = Bounds.of_all(members, member => member.bounds)
  slant = main_slant(members, bounds)
  for edit member in members {
    member.extent = slant?.extent_of(@rings[member.hole].points) else Extent.upright(member.bounds)
  }

  strip = slant?.strip_over(Extent.of_all(members, member => member.extent))
  lone_hole = if members is [only] { some(only.hole) } else { none }
  @groups.push(Group { bounds, strip, lone_hole, after: @groups.size + group_count(members.size) })
  if members.size < 2 { return }

  middle = middle_of(0, members.size)
  if is_best_halved_along(members) {
    sorted.select_nth(edit members, middle, (a, b) => a.extent.low.along < b.extent.low.along)
  } else {
    sorted.select_nth(edit members, middle, (a, b) => a.extent.low.across < b.extent.low.across)
  }

  @add_group(edit members[..middle])
  @add_group(edit members[middle..])
}

// Counts the groups that some holes make. Each hole has a lone one, and the others are each halved.
// It takes one halving fewer than there are holes to part them all.
fn group_count(holes: Size) -> Int { holes + (holes - 1) }

// A hole says little about the shape of a group that's over this many times as wide as the hole is
// long. A strip along it would be about as wide as the bounds, and not worth measuring. The number
// is a rule of thumb, which only affects the speed.
const most_width_per_length = 4.0

// Returns the slant of the longest hole that has one, unless that's short beside the whole group.
fn main_slant(members: [Member], bounds: Bounds) -> Slant? {
  longest = try members.filter_map(member => member.slant).max_by(slant => slant.length)
  if most_width_per_length * longest.length < bounds.shorter_side() { none } else { longest }
}

// Whether to part the holes by how far along the group's direction they are, or else by how far
// across it. Halves overlap the least where the holes are spread over the most of their own
// lengths. The answer only affects the speed.
fn is_best_halved_along(members: [Member]) -> Bool {
  spread =
    Extent.of_all(members, member => Extent { ..member.extent, high: member.extent.low }).size()
  var usual = Offset { along: 0, across: 0 }
  for member in members { usual += member.extent.size() / F64(members.size) }

  // Holes that lie on top of one another, and not side by side, can't be parted across.
  if spread.across < usual.across { return true }

  // A triangle has some size too, so a hole that's a mere sliver counts as thicker than it is.
  margin = min(spread.along, spread.across) / F64(members.size).sqrt()
  spread.along / (usual.along + margin) >= spread.across / (usual.across + margin)
}
