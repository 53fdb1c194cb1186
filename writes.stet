// The writes that cells come from, and how they're numbered.

// One call that stored a value, which repeats every `width` cells. All the runs that come from it
// share it, and the value is dropped with the last of them.
//
// The value is kept apart, so that a write that's renumbered can share it and take no room for it.
// Keeping the number in each Run would do too, but makes every row about a tenth slower.
pub data Write<T: Owned> { number: Int, shared_value: Frozen<T>, width: Int } where width >= 1

pub fn Write.stored(self) -> read T { @shared_value.value }

// Numbers the writes of a row on its own, or of a whole group, from 0.
pub type Numbering<T: Owned> {
  pub readonly count: Int,
  // Every write so far, by number. It shows that runs with the same number have the same value.
  pub readonly writes: ProofOnly<List<Frozen<Write<T>>>>,
}
  claim @count == @writes.size

pub fn Numbering.new() -> Numbering<T> {
  claim result.count == 0

  Numbering { count: 0, writes: proof_only([]) }
}

// Returns a new write, which has the next number.
pub fn Numbering.add(edit self, take shared_value: Frozen<T>, width: Int) -> Frozen<Write<T>> {
  require width >= 1
  claim identical(@writes, old @writes + [result])
  claim result.number == old @count and result.width == width
  claim identical(result.shared_value, old shared_value)

  write = Frozen.of(Write { number: @count, shared_value, width })
  @count = @count.checked_add(1) else out_of_write_numbers()
  @writes = proof_only(@writes + [write])
  write
}

pub fn out_of_write_numbers() -> never { panic("a row has run out of numbers for its writes") }

// Gives some of a row's writes the next numbers of a group, in the order that they're asked for.
pub type Renumbering<T: Owned> {
  // The row's numbering, and the group's before any of the row's writes was added to it.
  pub readonly source: ProofOnly<Numbering<T>>,
  pub readonly start: ProofOnly<Numbering<T>>,
  pub readonly numbering: Numbering<T>,
  pub readonly by_old_number: Map<Int, Frozen<Write<T>>>,
}
  claim @numbering.extends(@start)
  claim every number, write in @by_old_number {
    0 <= number < @source.count
      and write.number >= @start.count
      and @numbering.has(write)
      and write.is_like(@source.writes[number])
  }
  // No two writes share a new number.
  claim every a, first in @by_old_number {
    every b, second in @by_old_number { (first.number == second.number) == (a == b) }
  }

pub fn Renumbering.new(source: Numbering<T>, target: Numbering<T>) -> Renumbering<T> {
  Renumbering {
    source: proof_only(source),
    start: proof_only(target),
    numbering: target,
    by_old_number: Map(),
  }
}

// Returns the write that replaces one of the row's, and adds it the first time that it's asked for.
internal fn Renumbering.replacement(edit self, write: Frozen<Write<T>>) -> Frozen<Write<T>> {
  proved require @source.has(write)
  claim identical(@source, old @source) and identical(@start, old @start)
  claim @numbering.extends(old @numbering)
  claim every number: Int {
    identical(
      @by_old_number.get(number),
      if number == write.number { some(result) } else { (old @by_old_number).get(number) },
    )
  }

  claim if (old @by_old_number).get(write.number) is some(known) { identical(result, known) }

  if @by_old_number.get(write.number) is some(known) { return known }
  added = @numbering.add(write.shared_value, write.width)
  @by_old_number[write.number] = added
  added
}

// The claims about writes use these terms.

// Whether this is the write that has its number.
pub spec fn Numbering.has(self, write: Frozen<Write<T>>) -> Bool {
  0 <= write.number < @count and identical(write, @writes[write.number])
}

// Whether this has all the writes of an earlier numbering, and perhaps more after them.
pub spec fn Numbering.extends(self, earlier: Numbering<T>) -> Bool {
  earlier.count <= @count
    and every i in 0..earlier.count { identical(@writes[i], earlier.writes[i]) }
}

// Whether two writes have the same value and width.
pub spec fn Write.is_like(self, other: Write<T>) -> Bool {
  @width == other.width and identical(@stored(), other.stored())
}
