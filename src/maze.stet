// Finds the open cells that can't be reached from outside. Cells are known by their index in the
// grid, so a cell's neighbors are 1, `row` and `layer` before and after it.
//
// A step off the grid's side comes back on the opposite one. That does no harm, since both are in
// the air around the structure.

pub data Strides { row: Size, layer: Size }

// Cells with consecutive indexes. Searching by these reads memory in order, which is several times
// as fast as spreading from cell to cell.
data Run { start: Int, end: Int }

// Says of each cell whether it's open, but has no way through open cells to the first one.
pub fn find_sealed(take is_open: List<Bool>, strides: Strides) -> List<Bool> {
  var is_unreached = is_open, waiting = Deque.of([Run { start: 0, end: 1 }])
  while waiting.pop_front() is some(beside) {
    for at in max(beside.start, 0)..min(beside.end, is_unreached.size) {
      if not is_unreached[at] { continue }

      run = reach_run(edit is_unreached, at)
      for step in [-strides.layer, -strides.row, strides.row, strides.layer] {
        waiting.push_back(Run { start: run.start + step, end: run.end + step })
      }
    }
  }

  is_unreached
}

// Reaches a cell, and goes on from it both ways as far as it can.
fn reach_run(edit is_unreached: [Bool], at: Size) -> Run {
  var start: Int = at, end: Int = at
  while end < is_unreached.size and is_unreached[end] {
    is_unreached[end] = false
    end += 1
  }

  while start > 0 and is_unreached[start - 1] {
    start -= 1
    is_unreached[start] = false
  }

  Run { start, end }
}
