// Finds the open cells that can't be reached from outside. Cells are known by their index in the
// grid, so a cell's neighbors are 1, `row` and `layer` before and after it.
//
// A step off the grid's side comes back on the opposite one. That does no harm, since both are in
// the air around the structure.

pub data Strides { row: Size, layer: Size }

// Cells with consecutive indexes. Searching by these reads memory in order, which is several times
// as fast as spreading from cell to cell.
data Run { start: Int, end: Int }

spec fn Run.has(self, at: Int) -> Bool { @start <= at < @end }

pub spec fn Strides.join(self, a: Int, b: Int) -> Bool {
  (a - b).abs() == 1 or (a - b).abs() == @row or (a - b).abs() == @layer
}

// Some open cells that lead to no others. The first cell isn't one, since it's outside.
pub spec fn is_pocket(pocket: [Bool], is_open: [Bool], strides: Strides) -> Bool {
  pocket.size == is_open.size and every at in 0..pocket.size {
    if pocket[at] {
      at != 0 and is_open[at] and every next in 0..pocket.size {
        if strides.join(at, next) and is_open[next] { pocket[next] }
      }
    }
  }
}

pub spec fn is_within(part: [Bool], whole: [Bool]) -> Bool {
  part.size == whole.size and every at in 0..part.size {
    if part[at] { whole[at] }
  }
}

// Says of each cell whether it's open, but has no way through open cells to the first one.
pub fn find_sealed(take is_open: List<Bool>, strides: Strides) -> List<Bool> {
  // It finds every such cell, and no other.
  claim every pocket: [Bool] {
    if is_pocket(pocket, old is_open, strides) { is_within(pocket, result) }
  }

  claim is_pocket(result, old is_open, strides)

  var is_unreached = is_open, waiting = Deque.of([Run { start: 0, end: 1 }])
  while waiting.pop_front() is some(beside) {
    invariant spares_pockets(old is_open, strides, is_unreached, waiting.items())
    invariant misses_nothing(old is_open, strides, is_unreached, waiting.items(), 0, 0)

    // Most runs are stone, or have been reached from another side. Counting tells that far sooner
    // than visiting each cell does.
    (start, end) = (max(beside.start, 0), min(beside.end, is_unreached.size))
    if start >= end or is_unreached[start..end].count(is_left => is_left) == 0 { continue }

    for at in start..end {
      invariant spares_pockets(old is_open, strides, is_unreached, waiting.items())
      invariant misses_nothing(old is_open, strides, is_unreached, waiting.items(), at, beside.end)

      if not is_unreached[at] { continue }

      run = reach_run(edit is_unreached, at)
      prove every pocket: [Bool], cell: Int {
        if is_pocket(pocket, old is_open, strides) and run.has(cell) { not pocket[cell] }
      } by {
        ends_agree(pocket, old is_open, strides, min(at, cell), max(at, cell))
      }

      add_neighbors(edit waiting, run, strides)
    }
  }

  is_unreached
}

spec fn covers(runs: [Run], at: Int) -> Bool {
  any run in runs { run.has(at) }
}

// No cell of a pocket has been reached, or is waiting to be.
spec fn spares_pockets(
  is_open: [Bool],
  strides: Strides,
  is_unreached: [Bool],
  waiting: [Run],
) -> Bool {
  is_within(is_unreached, is_open) and every pocket: [Bool] {
    if is_pocket(pocket, is_open, strides) {
      every at in 0..pocket.size {
        if pocket[at] { is_unreached[at] and not covers(waiting, at) }
      }
    }
  }
}

// Each cell that the search should go on to is waiting, or is in `start..end`.
spec fn misses_nothing(
  is_open: [Bool],
  strides: Strides,
  is_unreached: [Bool],
  waiting: [Run],
  start: Int,
  end: Int,
) -> Bool {
  is_unreached.size == is_open.size and every at in 0..is_open.size {
    if is_unreached[at] and not covers(waiting, at) and not (start <= at < end) {
      at != 0 and every next in 0..is_open.size {
        if strides.join(at, next) and is_open[next] { is_unreached[next] }
      }
    }
  }
}

// A pocket has both ends of a run of open cells, or neither.
proof fn ends_agree(pocket: [Bool], is_open: [Bool], strides: Strides, first: Int, last: Int) {
  require is_pocket(pocket, is_open, strides), 0 <= first <= last < pocket.size
  require every at in first..=last { is_open[at] }
  decreases last - first

  claim pocket[first] == pocket[last]

  if first < last { ends_agree(pocket, is_open, strides, first, last - 1) }
}

fn add_neighbors(edit waiting: Deque<Run>, run: Run, strides: Strides) {
  claim every at: Int {
    covers(waiting.items(), at)
      == (covers(old waiting.items(), at)
        or run.has(at - strides.row)
        or run.has(at + strides.row)
        or run.has(at - strides.layer)
        or run.has(at + strides.layer))
  }

  for step in [-strides.layer, -strides.row, strides.row, strides.layer] {
    waiting.push_back(Run { start: run.start + step, end: run.end + step })
  }
}

// Reaches a cell, and goes on from it both ways as far as it can.
fn reach_run(edit is_unreached: [Bool], at: Size) -> Run {
  proved require at < is_unreached.size and is_unreached[at]

  claim 0 <= result.start <= at < result.end <= is_unreached.size
  claim every cell in 0..is_unreached.size {
    if result.has(cell) {
      (old is_unreached)[cell] and not is_unreached[cell]
    } else {
      is_unreached[cell] == (old is_unreached)[cell]
    }
  }

  claim result.start == 0 or not is_unreached[result.start - 1]
  claim result.end == is_unreached.size or not is_unreached[result.end]

  var start: Int = at, end: Int = at
  while end < is_unreached.size and is_unreached[end] {
    is_unreached[end] = false
    end += 1
  }

  while start > 0 and is_unreached[start - 1] {
    start -= 1
    is_unreached[start] = false
  }

  Run { start, end }
}
