// The layout of a row: which cells hold which part of which write.
//
// Cells are stored as runs, so time and memory depend on how fragmented the row is, and not on how
// many cells a range has. Ranges here are `first..=last`, since the end of a half-open range that
// includes the highest cell wouldn't fit in an Int.

import sorted { SortedMap }

// One call that stored a value, which repeats every `width` cells. All the runs that come from it
// share it, and the value is dropped with the last of them.
pub data Write<T: Owned> { number: Int, stored: T, width: Int }

// Neighboring cells that hold consecutive cells of one write. `position` says which of the write's
// cells is at `first`.
pub data Run<T: Owned> { first: Int, last: Int, write: Frozen<Write<T>>, position: Int }

// Returns the part of this run that's in `first..=last`, which has to overlap it.
pub fn Run.clipped(self, first: Int, last: Int) -> Run<T> {
  start = max(@first, first)
  Run {
    first: start,
    last: min(@last, last),
    write: @write,
    position: @position + (start - @first),
  }
}

// Whether `next` starts where this run stops, both in the row and in the same write.
fn Run.is_continued_by(self, next: Run<T>) -> Bool {
  @last < next.first
    and @last + 1 == next.first
    and @write.number == next.write.number
    and @position + (@last - @first) + 1 == next.position
}

// Runs that don't overlap, and of which none continues another. So cells that are in their original
// order are always one run, however they got there. Each is keyed by its last cell, so that a
// single search finds the run that holds a cell, or else the next one.
pub type Runs<T: Owned> { by_last: SortedMap<Int, Run<T>> }

pub fn Runs.new() -> Runs<T> { Runs { by_last: SortedMap.new() } }

// Returns the lowest run that overlaps `first..=last`.
pub fn Runs.first_in(self, first: Int, last: Int) -> read Run<T>? {
  var entries = @by_last.iter().at_least(first)
  entry = try entries.next()
  if entry.value.first <= last { entry.value } else { none }
}

// Empties `first..=last`, and keeps the parts of any runs that stick out of it.
pub fn Runs.erase(edit self, first: Int, last: Int) {
  while @first_in(first, last)?.last is some(key) {
    run = @remove(key)
    if run.first < first { @add(run.clipped(run.first, first - 1)) }
    if run.last > last { @add(run.clipped(last + 1, run.last)) }
  }
}

// Makes the cells from `target` on hold what `first..=last` holds now, gaps included.
pub fn Runs.copy_range(edit self, first: Int, last: Int, target: Int) {
  copies = @copies_of(first, last, target)
  @erase(target, target + (last - first))
  for run in take copies { @add_and_join(run) }
}

// Returns the runs in `first..=last`, cut to that range and moved as if it started at `target`.
fn Runs.copies_of(self, first: Int, last: Int, target: Int) -> List<Run<T>> {
  var copies = List<Run<T>>()
  for entry in @by_last.iter().at_least(first) {
    if entry.value.first > last { break }
    run = entry.value.clipped(first, last)
    copies.push(Run {
      ..run,
      first: target + (run.first - first),
      last: target + (run.last - first),
    })
  }

  copies
}

// Stores a run in cells that are empty, as one run with any neighbor that it lines up with.
fn Runs.add_and_join(edit self, take run: Run<T>) {
  var joined = run
  if joined.first > Int.min_value()
      and @first_in(joined.first - 1, joined.first - 1) is some(before)
      and before.is_continued_by(joined) {
    joined = Run { ..@remove(before.last), last: joined.last }
  }

  if joined.last < Int.max_value()
      and @first_in(joined.last + 1, joined.last + 1) is some(after)
      and joined.is_continued_by(after) {
    joined.last = @remove(after.last).last
  }

  @add(joined)
}

// Stores a run in cells that are empty. It mustn't line up with a neighbor.
pub fn Runs.add(edit self, take run: Run<T>) { _ = @by_last.put(run.last, run) }

fn Runs.remove(edit self, last: Int) -> Run<T> {
  @by_last.remove(last) else panic("a run is stored under its last cell")
}
