// The layout of a row: which cells hold which part of which write.
//
// Cells are stored as runs, so time and memory depend on how fragmented the row is, and not on how
// many cells a range has. Ranges here are `first..=last`, since the end of a half-open range that
// includes the highest cell wouldn't fit in an Int.
//
// The top of cells.stet has the rules that keep importers' releases working.

import sorted { SortedMap }
import ./writes { Numbering, Renumbering, Write }

// Whether `first..=last` has at least one cell, and a size that fits in an Int.
pub fn is_range(first: Int, last: Int) -> Bool { 0 <= i128(last) - first < Int.max_value() }

// Neighboring cells that hold consecutive cells of one write. `position` says which of the write's
// cells is at `first`.
pub data Run<T: Owned> { first: Int, last: Int, write: Frozen<Write<T>>, position: Int }
  where first <= last and position >= 0 and position + (last - first) < Int.max_value()

fn Run.overlaps(self, first: Int, last: Int) -> Bool { first <= @last and @first <= last }

// Returns the part of this run that's in `first..=last`.
fn Run.clipped(self, first: Int, last: Int) -> Run<T> {
  require first <= last and @overlaps(first, last)

  start = max(@first, first)
  Run {
    first: start,
    last: min(@last, last),
    write: @write,
    position: @position + (start - @first),
  }
}

// Whether `next` starts where this run stops, both in the row and in the same write.
fn Run.is_continued_by(self, next: Run<T>) -> Bool {
  @last < next.first
    and @last + 1 == next.first
    and @write.number == next.write.number
    and @position + (@last - @first) + 1 == next.position
}

// Runs that don't overlap, and of which none continues another. So cells that are in their original
// order are always one run, however they got there. Each is keyed by its last cell, so that a
// single search finds the run that holds a cell, or else the next one.
pub type Runs<T: Owned> {
  by_last: SortedMap<Int, Run<T>>,
  // In a group, this is the group's numbering as it was when the row was last given cells.
  pub readonly numbering: Numbering<T>,
}
  claim @by_last.is_valid()
  claim every entry in @by_last.entries() {
    entry.key == entry.value.last and @numbering.has(entry.value.write)
  }
  claim every a in @by_last.entries() {
    every b in @by_last.entries() {
      if a.key < b.key { are_apart(a.value, b.value) }
    }
  }

pub fn Runs.new() -> Runs<T> {
  claim result.numbering.count == 0 and every offset: Int { result.cell(offset) is none }

  Runs { by_last: SortedMap.new(), numbering: Numbering.new() }
}

// Returns the lowest run that overlaps `first..=last`.
internal inline fn Runs.first_in(self, first: Int, last: Int) -> read Run<T>? {
  proved require first <= last
  claim if result is some(run) {
    run.first <= last and first <= run.last and @has(run) and @is_gap(first, run.first - 1)
  } else {
    @is_gap(first, last)
  }

  var entries = @by_last.iter().at_least(first)
  entry = try entries.next()

  // The search has already shown that the run doesn't end before `first`. Test that anyway, since
  // an importer's release needs it to prove the callers' guards.
  if entry.value.overlaps(first, last) { entry.value } else { none }
}

// Makes `first..=last` hold a new write.
pub fn Runs.fill(edit self, first: Int, last: Int, take value: T, width: Int) {
  require is_range(first, last) and width >= 1
  spec number = old @numbering.count

  claim @numbering.count == number + 1 and @numbering.extends(old @numbering)
  claim identical(@numbering.writes[number].stored(), old value)
  claim @numbering.writes[number].width == width
  claim every offset: Int {
    @cell(offset)
      == if first <= offset <= last {
        some(WriteCell { write: number, position: offset - first })
      } else {
        (old self).cell(offset)
      }
  }

  @erase(first, last)
  write = @numbering.add(Frozen.of(value), width)
  @add(Run { first, last, write, position: 0 })
}

// Does `fill` in a row of a group, and takes the write's number from the group's numbering.
internal fn Runs.fill_in_group(
  edit self,
  edit numbering: Numbering<T>,
  first: Int,
  last: Int,
  take value: T,
  width: Int,
) {
  require is_range(first, last) and width >= 1
  proved require numbering.extends(@numbering)

  @catch_up(numbering)
  @fill(first, last, value, width)
  numbering = @numbering
}

// Takes on a later numbering, so that the row can be given cells of the writes that are new in it.
fn Runs.catch_up(edit self, numbering: Numbering<T>) {
  proved require numbering.extends(@numbering)
  claim identical(@numbering, numbering)
  claim every offset: Int { @cell(offset) == (old self).cell(offset) }

  @numbering = numbering
}

// Returns a row with the same cells, whose writes take the next numbers of a group's numbering.
// Only those that still have a cell get a number, so a row's past can't use up the group's numbers.
internal fn Runs.renumbered(self, edit numbering: Numbering<T>) -> Runs<T> {
  claim identical(result.numbering, numbering) and numbering.extends(old numbering)
  claim result.is_renumbering_of(self, first_number: (old numbering).count)

  var row = Runs { by_last: SortedMap.new(), numbering }
  var renumbering = Renumbering.new(source: @numbering, target: numbering)
  spec all = @by_last.entries()
  spec var done = 0
  proof runs_come_in_order(self, @by_last.iter())

  for entry in @by_last.iter() {
    invariant 0 <= done <= all.size and identical(_rest.remaining(), all[done..])
    invariant identical(renumbering.source, @numbering) and identical(renumbering.start, numbering)
    invariant identical(row.numbering, renumbering.numbering)
    invariant row.is_renumbered_before(self, renumbering, @start_of_run(done))

    write = renumbering.replacement(entry.value.write)
    row.catch_up(renumbering.numbering)
    row.add(Run { ..entry.value, write })
    spec done += 1
  }

  numbering = renumbering.numbering
  row
}

// Empties `first..=last`, and keeps the parts of any runs that stick out of it.
internal fn Runs.erase(edit self, first: Int, last: Int) {
  proved require first <= last
  claim identical(@numbering, old @numbering) and @is_gap(first, last)
  claim @agrees_outside(old self, first, last)

  var start = first
  while @first_in(start, last) is some(found) {
    invariant first <= start <= last and @is_gap(first, start - 1)
    decreases last - start

    run = copy found
    @remove(run)
    if run.first < first { @add(run.clipped(run.first, first - 1)) }
    if run.last > last { @add(run.clipped(last + 1, run.last)) }
    if run.last >= last { return }
    start = run.last + 1
  }
}

// Empties each of the spans, and returns whether any of them held anything.
pub fn Runs.erase_all(edit self, spans: [Span]) -> Bool {
  claim identical(@numbering, old @numbering)
  claim every offset: Int {
    @cell(offset) == if is_in_any(offset, spans) { none } else { (old self).cell(offset) }
  }

  claim result == any offset: Int { @cell(offset) != (old self).cell(offset) }

  var has_changed = false
  spec var lost = 0  // A cell that has changed, if any has.
  for done, span in spans {
    invariant identical(@numbering, old @numbering)
    invariant every offset: Int {
      @cell(offset) == if is_in_any(offset, spans[..done]) { none } else { (old self).cell(offset) }
    }

    invariant if has_changed {
      @cell(lost) is none and (old self).cell(lost) is not none
    } else {
      identical(self, old self)
    }

    if @first_in(span.first, span.last) is some(run) {
      spec lost = max(run.first, span.first)
      @erase(span.first, span.last)
      has_changed = true
    }
  }

  has_changed
}

// Makes the cells from `target` on hold what `first..=last` holds now, gaps included.
pub fn Runs.copy_range(edit self, first: Int, last: Int, target: Int) {
  require is_range(first, last) and target + (last - first) <= Int.max_value()
  claim identical(@numbering, old @numbering)
  claim every offset: Int {
    @cell(offset) == (old self).cell(
      if target <= offset <= target + (last - first) { first + (offset - target) } else { offset }
    )
  }

  copies = @copies_of(first, last, target)
  @paste(copy @numbering, copies, target, target + (last - first))
}

// Makes `first..=last` hold just these runs. `numbering` is the row's own or its group's, so they
// may be copies from another row.
internal fn Runs.paste(
  edit self,
  numbering: Numbering<T>,
  take copies: List<Run<T>>,
  first: Int,
  last: Int,
) {
  proved require numbering.extends(@numbering) and first <= last and are_in_order(copies)
  proved require every run in copies {
    numbering.has(run.write) and first <= run.first and run.last <= last
  }

  claim identical(@numbering, numbering) and @agrees_outside(old self, first, last)
  claim every run in old copies { @holds(run) }
  claim every offset: Int {
    if first <= offset <= last and @cell(offset) is not none {
      any run in old copies { run.covers(offset) }
    }
  }

  @catch_up(numbering)
  @erase(first, last)
  spec all = copies
  for done, run in take copies {
    // Nothing outside the range changes.
    invariant identical(@numbering, numbering) and @agrees_outside(old self, first, last)

    // The range holds the runs that have been added so far,
    invariant every i in 0..done { @holds(all[i]) }

    // and nothing else.
    invariant every offset: Int {
      if first <= offset <= last and @cell(offset) is not none {
        any i in 0..done { all[i].covers(offset) }
      }
    }

    @add_and_join(run)
  }
}

// Returns the runs in `first..=last`, cut to that range and moved as if it started at `target`.
pub fn Runs.copies_of(self, first: Int, last: Int, target: Int) -> List<Run<T>> {
  require is_range(first, last) and target + (last - first) <= Int.max_value()
  claim @are_copies(result, first, last, target)
  claim every offset: Int {
    if first <= offset <= last and @cell(offset) is not none {
      any run in result { run.covers(target + (offset - first)) }
    }
  }

  var copies = List<Run<T>>()
  spec ahead = @by_last.iter().at_least(first).entries()
  proof runs_come_in_order(self, @by_last.iter().at_least(first))

  for entry in @by_last.iter().at_least(first) {
    invariant copies.size <= ahead.size and identical(_rest.remaining(), ahead[copies.size..])
    invariant every i, run in copies {
      ahead[i].value.first <= last and run.is_copy_of(ahead[i].value, first, last, target)
    }

    // As in `first_in`, an importer's release needs both halves of this test.
    if not entry.value.overlaps(first, last) { break }
    run = entry.value.clipped(first, last)
    copies.push(Run {
      ..run,
      first: target + (run.first - first),
      last: target + (run.last - first),
    })
  }

  copies
}

// The cells `first..=last`, which may be more than a size could count.
pub data Span { first: Int, last: Int } where first <= last

// Returns the parts of `first..=last` where two rows of a group disagree, in order. Each is as long
// as it can be.
pub inline fn Runs.differences(self, other: Runs<T>, first: Int, last: Int) -> List<Span> {
  require first <= last
  claim @differs_in(other, result, first, last)

  var spans = List<Span>(), start = first
  loop {
    invariant first <= start <= last and @differs_in(other, spans, first, start - 1)

    // `differs_in` says this too, but a caller's guards can only use it in this plain form.
    invariant spans.all(span => first <= span.first and span.last <= last)
    decreases last - start

    // Two stretches agree either at every cell that they share, or at none.
    ours = @stretch_from(start, last)
    theirs = other.stretch_from(start, ours.last)
    end = theirs.last
    if ours.start != theirs.start {
      if spans.last() is some(previous) and previous.last + 1 == start {
        spans[spans.size - 1] = Span { first: previous.first, last: end }
      } else {
        spans.push(Span { first: start, last: end })
      }
    }

    if end == last { return spans }
    start = end + 1
  }
}

// Neighboring cells that are all in one run, or all in a gap, which has no `start`.
data Stretch { start: StretchStart?, last: Int }

// The number of a run's write, and which of that write's cells a stretch begins with.
data StretchStart { write: Int, position: Int }

// Returns the longest stretch that starts at `first` and doesn't go beyond `last`.
inline fn Runs.stretch_from(self, first: Int, last: Int) -> Stretch {
  require first <= last
  claim first <= result.last <= last
  claim every offset: Int {
    if first <= offset <= result.last {
      @cell(offset)
        == if result.start is some(start) {
          some(WriteCell { write: start.write, position: start.position + (offset - first) })
        } else {
          none
        }
    }
  }

  run = @first_in(first, last) else return Stretch { start: none, last }
  if run.first > first { return Stretch { start: none, last: run.first - 1 } }
  Stretch {
    start: StretchStart { write: run.write.number, position: run.position + (first - run.first) },
    last: min(run.last, last),
  }
}

// Stores a run in cells that are empty, as one run with any neighbor that it lines up with.
fn Runs.add_and_join(edit self, take run: Run<T>) {
  proved require @numbering.has(run.write) and @is_gap(run.first, run.last)
  claim identical(@numbering, old @numbering) and @holds(old run)
  claim @agrees_outside(old self, old run.first, old run.last)

  joined = @join_previous(run)
  @add(@join_next(joined))
}

// Returns `run` with the one before it, which is removed, if the two line up.
fn Runs.join_previous(edit self, run: Run<T>) -> Run<T> {
  proved require @numbering.has(run.write) and @is_gap(run.first, run.last)
  claim identical(@numbering, old @numbering) and @gave_up(old self, run, result)
  claim result.last == run.last and @stops_before(result)

  if run.first == Int.min_value() { return run }
  previous = copy (@first_in(run.first - 1, run.first - 1) else return run)
  prove previous.last == run.first - 1 by { prove @cell(run.first) is none }
  if not previous.is_continued_by(run) { return run }

  @remove(previous)
  Run { ..previous, last: run.last }
}

// Returns `run` with the one after it, which is removed, if the two line up.
fn Runs.join_next(edit self, run: Run<T>) -> Run<T> {
  proved require @numbering.has(run.write) and @is_gap(run.first, run.last)
  claim identical(@numbering, old @numbering) and @gave_up(old self, run, result)
  claim result.first == run.first and @stops_after(result)

  if run.last == Int.max_value() { return run }
  next = copy (@first_in(run.last + 1, run.last + 1) else return run)
  prove next.first == run.last + 1 by { prove @cell(run.last) is none }
  if not run.is_continued_by(next) { return run }

  @remove(next)
  Run { ..run, last: next.last }
}

// Stores a run in cells that are empty, if it lines up with neither neighbor.
fn Runs.add(edit self, take run: Run<T>) {
  proved require @numbering.has(run.write)
    and @is_gap(run.first, run.last)
    and @stops_before(run)
    and @stops_after(run)
  claim identical(@numbering, old @numbering) and @holds(old run)
  claim @agrees_outside(old self, old run.first, old run.last)

  prove every entry in @by_last.entries() {
    are_apart(entry.value, run) or are_apart(run, entry.value)
  } by {
    prove @cell(max(entry.value.first, run.first)) is none or entry.value.first > run.last
  }

  _ = @by_last.put(run.last, run)
}

fn Runs.remove(edit self, run: Run<T>) {
  proved require @has(run)
  claim identical(@numbering, old @numbering) and @is_gap(run.first, run.last)
  claim @agrees_outside(old self, run.first, run.last)

  proof is_stored(self, run)
  _ = @by_last.remove(run.last)
}

// The claims above describe the row a cell at a time, in these terms.

// One cell of a write, where `position` counts on through all of a fill's repetitions. `Row.cell`
// turns it into the `Cell` that users' claims are about.
pub spec data WriteCell { write: Int, position: Int }

// What the cell at `offset` holds, or none if it's in a gap.
pub spec fn Runs.cell(self, offset: Int) -> WriteCell? {
  opaque

  claim if result is some(cell) { 0 <= cell.write < @numbering.count and cell.position >= 0 }
  claim if result is not none { Int.min_value() <= offset <= Int.max_value() }
  claim (result is none) == every entry in @by_last.entries() { not entry.value.covers(offset) }
  claim every entry in @by_last.entries() {
    if entry.value.covers(offset) { result == some(entry.value.cell(offset)) }
  }

  at = @by_last.entries().find_where(entry => entry.value.covers(offset)) else return none
  some(@by_last.entries()[at].value.cell(offset))
}

pub spec fn Run.covers(self, offset: Int) -> Bool { @first <= offset <= @last }

// What this run has at `offset`, or would have if it reached that far.
pub spec fn Run.cell(self, offset: Int) -> WriteCell {
  WriteCell { write: @write.number, position: @position + (offset - @first) }
}

spec fn are_apart<T: Owned>(a: Run<T>, b: Run<T>) -> Bool {
  a.last < b.first and not (a.last + 1 == b.first and a.cell(b.first) == b.cell(b.first))
}

pub spec fn Runs.is_gap(self, first: Int, last: Int) -> Bool {
  every offset: Int {
    if first <= offset <= last { @cell(offset) is none }
  }
}

pub spec fn Runs.holds(self, run: Run<T>) -> Bool {
  every offset: Int {
    if run.covers(offset) { @cell(offset) == some(run.cell(offset)) }
  }
}

// Whether the cell before a run doesn't line up with it.
pub spec fn Runs.stops_before(self, run: Run<T>) -> Bool {
  @cell(run.first - 1) != some(run.cell(run.first - 1))
}

pub spec fn Runs.stops_after(self, run: Run<T>) -> Bool {
  @cell(run.last + 1) != some(run.cell(run.last + 1))
}

// Whether this is one of the row's runs.
pub spec fn Runs.has(self, run: Run<T>) -> Bool {
  @numbering.has(run.write) and @holds(run) and @stops_before(run) and @stops_after(run)
}

pub spec fn Runs.agrees_outside(self, other: Runs<T>, first: Int, last: Int) -> Bool {
  every offset: Int {
    first <= offset <= last or @cell(offset) == other.cell(offset)
  }
}

// Whether two rows differ only in the numbers of their writes, which here start at `first_number`.
// Two cells come from one write in this row exactly when they do in the other.
pub spec fn Runs.is_renumbering_of(self, other: Runs<T>, first_number: Int) -> Bool {
  (every offset: Int {
    if other.cell(offset) is some(before) {
      @cell(offset) is some(after)
        and after.position == before.position
        and after.write >= first_number
        and @numbering.writes[after.write].is_like(other.numbering.writes[before.write])
    } else {
      @cell(offset) is none
    }
  })
    and every a: Int {
      every b: Int {
        (@cell(a)?.write == @cell(b)?.write) == (other.cell(a)?.write == other.cell(b)?.write)
      }
    }
}

// Whether this row has just the cells of `source` that are before `end`, with their new numbers.
spec fn Runs.is_renumbered_before(
  self,
  source: Runs<T>,
  renumbering: Renumbering<T>,
  end: Int,
) -> Bool {
  every offset: Int {
    if offset < end and source.cell(offset) is some(cell) {
      renumbering.by_old_number.get(cell.write) is some(write)
        and @cell(offset) == some(WriteCell { ..cell, write: write.number })
    } else {
      @cell(offset) is none
    }
  }
}

// The first cell of the run that has `index` others before it, or else the end of the row.
spec fn Runs.start_of_run(self, index: Int) -> Int {
  @by_last.entries().get(index)?.value.first else (Int.max_value() + 1)
}

pub spec fn is_in_any(offset: Int, spans: [Span]) -> Bool {
  any span in spans { span.first <= offset <= span.last }
}

// Whether `spans` are in order, don't touch, and have just the cells of `first..=last` that differ.
pub spec fn Runs.differs_in(self, other: Runs<T>, spans: [Span], first: Int, last: Int) -> Bool {
  (every span in spans { first <= span.first and span.last <= last })
    and (every i in 1..spans.size { spans[i - 1].last + 1 < spans[i].first })
    and every offset: Int {
      if first <= offset <= last {
        is_in_any(offset, spans) == (@cell(offset) != other.cell(offset))
      }
    }
}

// Whether this is the part of `source` that's in `first..=last`, moved along with that range.
spec fn Run.is_copy_of(self, source: Run<T>, first: Int, last: Int, target: Int) -> Bool {
  @first == target + (max(source.first, first) - first)
    and @last == target + (min(source.last, last) - first)
    and @position == source.position + (max(source.first, first) - source.first)
    and identical(@write, source.write)
}

// Whether `copies` are in order, inside the target range, and right about the cells they came from.
pub spec fn Runs.are_copies(self, copies: [Run<T>], first: Int, last: Int, target: Int) -> Bool {
  (every run in copies {
    @numbering.has(run.write) and target <= run.first and run.last <= target + (last - first)
  })
    and (every run in copies {
      every offset: Int {
        if run.covers(offset) { @cell(first + (offset - target)) == some(run.cell(offset)) }
      }
    })
    and are_in_order(copies)
}

pub spec fn are_in_order<T: Owned>(runs: [Run<T>]) -> Bool {
  every j in 0..runs.size {
    every i in 0..j { runs[i].last < runs[j].first }
  }
}

// Whether `joined` is `run` plus cells that have been removed since `before`, and no others were.
spec fn Runs.gave_up(self, before: Runs<T>, run: Run<T>, joined: Run<T>) -> Bool {
  @numbering.has(joined.write)
    and joined.first <= run.first
    and run.last <= joined.last
    and joined.cell(run.first) == run.cell(run.first)
    and @is_gap(joined.first, joined.last)
    and @agrees_outside(before, joined.first, joined.last)
    and every offset: Int {
      if joined.covers(offset) and not run.covers(offset) {
        before.cell(offset) == some(joined.cell(offset))
      }
    }
}

// An iterator over some of a row's runs gives them from left to right.
proof fn runs_come_in_order<T: Owned>(runs: Runs<T>, iterator: sorted.Iter<Int, Run<T>>) {
  require iterator.is_valid()
  require every entry in iterator.entries() { sorted.has_entry(runs.by_last.entries(), entry) }
  claim every j in 0..iterator.entries().size {
    every i in 0..j {
      iterator.entries()[i].value.last < iterator.entries()[j].value.first
    }
  }

  iterator.is_ascending_when_valid()
}

// Runs are as long as they can be, so what the cells hold settles which entries the map has.
proof fn is_stored<T: Owned>(runs: Runs<T>, run: Run<T>) {
  require runs.has(run)
  claim any entry in runs.by_last.entries() {
    entry.key == run.last and entry.value.first == run.first
  }

  prove runs.cell(run.last) == some(run.cell(run.last))
  prove every entry in runs.by_last.entries() {
    if entry.value.covers(run.last) { entry.key == run.last and entry.value.first == run.first }
  } by {
    prove runs.has(entry.value)
    prove entry.value.last == run.last
  }
}
