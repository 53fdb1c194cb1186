// The layout of a row: which cells hold which part of which write.
//
// Cells are stored as runs, so time and memory depend on how fragmented the row is, and not on how
// many cells a range has. Ranges here are `first..=last`, since the end of a half-open range that
// includes the highest cell wouldn't fit in an Int.

import sorted { SortedMap }

// One call that stored a value. All the runs that come from it share it, and the value is dropped
// with the last of them.
pub data Write<T: Owned> { number: Int, stored: T, width: Int }

// Neighboring cells that hold consecutive cells of one write. `position` says which of the write's
// cells is at `first`.
pub data Run<T: Owned> { first: Int, last: Int, write: Frozen<Write<T>>, position: Int }

// Returns the part of this run that's in `first..=last`, which has to overlap it.
pub fn Run.clipped(self, first: Int, last: Int) -> Run<T> {
  start = max(@first, first)
  Run {
    first: start,
    last: min(@last, last),
    write: @write,
    position: @position + (start - @first),
  }
}

// Runs that don't overlap. Each is keyed by its last cell, so that a single search finds the run
// that holds a cell, or else the next one.
pub type Runs<T: Owned> { by_last: SortedMap<Int, Run<T>> }

pub fn Runs.new() -> Runs<T> { Runs { by_last: SortedMap.new() } }

// Returns the lowest run that overlaps `first..=last`.
pub fn Runs.first_in(self, first: Int, last: Int) -> read Run<T>? {
  var entries = @by_last.iter().at_least(first)
  entry = try entries.next()
  if entry.value.first <= last { entry.value } else { none }
}

// Empties `first..=last`, and keeps the parts of any runs that stick out of it.
pub fn Runs.erase(edit self, first: Int, last: Int) {
  while @first_in(first, last)?.last is some(key) {
    run = @by_last.remove(key) else panic("a run is stored under its last cell")
    if run.first < first { @add(run.clipped(run.first, first - 1)) }
    if run.last > last { @add(run.clipped(last + 1, run.last)) }
  }
}

// Stores a run in cells that are empty.
pub fn Runs.add(edit self, take run: Run<T>) { _ = @by_last.put(run.last, run) }
