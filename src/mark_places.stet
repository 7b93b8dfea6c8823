// Decides where the marks go in a section, so that none hides another. All is in the page's pixels.

pub const radius = 9

// A mark that moves leaves a gap beside the others, and goes far enough for its line to show.
const spacing = 2 * radius + 4
const shortest_move = 3 * radius

// It may go this far into the margin, and tries places that are this far apart.
const overhang = 12
const step = 4

pub data Spot { x: Int, y: Int }

fn Spot.squared_distance(self, other: Spot) -> Int {
  (@x - other.x) * (@x - other.x) + (@y - other.y) * (@y - other.y)
}

fn Spot.is_within(self, distance: Int, other: Spot) -> Bool {
  @squared_distance(other) < distance * distance
}

// A mark here would hide some of the other.
fn Spot.covers(self, other: Spot) -> Bool {
  claim result == overlap(self, other) and result == overlap(other, self)

  @is_within(2 * radius, other)
}

// A mark that moved here would leave too small a gap beside the other.
fn Spot.crowds(self, other: Spot) -> Bool {
  claim if not result { not overlap(self, other) and not overlap(other, self) }

  @is_within(spacing, other)
}

// A mark is 18 pixels across, so two overlap if their middles are nearer than that. The figure is
// from NOTES.md and not from `radius`, so that a slip in the code can't change the claims too.
spec fn overlap(a: Spot, b: Spot) -> Bool {
  opaque
  (a.x - b.x) * (a.x - b.x) + (a.y - b.y) * (a.y - b.y) < 18 * 18
}

spec fn are_apart(places: [Spot?]) -> Bool {
  every first in 0..places.size, second in 0..first {
    if places[first] is some(a) and places[second] is some(b) { not overlap(a, b) }
  }
}

// A mark stays on its floor unless an earlier one's would overlap it there.
spec fn stay_if_clear(floors: [Spot], places: [Spot?]) -> Bool {
  every at in 0..places.size {
    places[at] == floors[at] or any other in 0..at { overlap(floors[at], floors[other]) }
  }
}

// Gives each mark a place, from the spot on its floor. It stays there unless an earlier one is in
// the way. Those that can't then take the nearest free places in turn, and get none once there are
// none.
pub fn arrange(floors: [Spot], width: Size, height: Size) -> List<Spot?> {
  claim result.size == floors.size and are_apart(result)

  claim stay_if_clear(floors, result)

  var places = List<Spot?>(), staying = List<Spot>()
  for at, floor in floors {
    invariant places.size == at and are_apart(places) and stay_if_clear(floors, places)
    invariant every place in places {
      if place is some(spot) { staying.has(spot) }
    }

    invariant every spot in staying { floors[..at].has(spot) }

    stays = not staying.any(other => floor.covers(other))
    if stays { staying.push(floor) }
    places.push(if stays { floor } else { none })
  }

  if staying.size == floors.size { return places }

  var free = all_spots(width, height)
  free.retain(spot => not staying.any(other => spot.crowds(other)))
  for at, floor in floors {
    invariant places.size == floors.size and are_apart(places) and stay_if_clear(floors, places)
    invariant every spot in free, place in places {
      if place is some(taken) { not overlap(spot, taken) and not overlap(taken, spot) }
    }

    if places[at] is not none { continue }
    nearest = free.min_by(
      spot => (spot.is_within(shortest_move, floor), spot.squared_distance(floor))
    ) else break
    places[at] = nearest
    free.retain(spot => not spot.crowds(nearest))
  }

  places
}

fn all_spots(width: Size, height: Size) -> List<Spot> {
  var spots = List<Spot>()
  for y in -overhang..=height + overhang by step {
    for x in -overhang..=width + overhang by step { spots.push(Spot { x, y }) }
  }

  spots
}

test "marks that share a floor all find a place while there's room, and the last go without" {
  floors = List.filled(100, Spot { x: 30, y: 30 })
  expect arrange(floors, 840, 60).all(place => place is not none)

  places = arrange(floors + [Spot { x: 60, y: 60 }], 60, 60)
  placed = places[..100].count(place => place is not none)
  expect placed >= 9 and places[..placed].all(place => place is not none)
  expect places[99] is none and places[100] == Spot { x: 60, y: 60 }
}
