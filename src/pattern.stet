// The ways to repeat a group of blocks.
import ./space { Axis, Cell, Region }

pub type Pattern =
  | row(count: Size, step: Cell)  // each copy is one step on from the last
  | mirror(Axis)                  // the group and its reflection
  | around(count: Size)           // each copy is a quarter turn on from the last

pub fn Pattern.copies(self) -> Size {
  match self {
    :row(count, _) | :around(count) => count
    :mirror(_) => 2
  }
}

// Returns where a region of the group lies in one of the copies. Copy 0 is the group as written.
pub fn Pattern.place(self, region: Region, copy_number: Size) -> Region {
  match self {
    :row(_, step) => region.shifted(step.times(copy_number))
    :mirror(axis) => if copy_number == 0 { region } else { region.mirrored(axis) }
    :around(_) => {
      var turned = region
      for _ in 0..copy_number { turned = turned.turned() }
      turned
    }
  }
}
