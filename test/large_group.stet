// Branches and drops millions of rows, and then hands over, copies, compares and joins rows of a
// million values. It checks the results, and prints how long each took.
import ../cells { Group, Row }
import ./support/measure { resident_bytes, timed }

const count = 1_000_000
const width = 8
const span = count * width

fn check_differences(group: Group<Int>, first_row: Int, second_row: Int, expected: Int) {
  found = group.compare(first_row, second_row, 0, span).size
  if found != expected { panic("found {found} ranges, and not {expected}") }
}

// Replaces a row with a branch of it again and again, and keeps one row that's older than them all.
fn branch_and_drop(times: Int) {
  var group = Group<Int>.new()
  var row = group.branch(group.add_row())
  before = resident_bytes()
  for turn in 0..times {
    branch = group.branch(row)
    group.write(branch, turn % 4 * width, width, turn)
    group.drop_row(row)
    row = branch
  }

  growth = resident_bytes() - before
  if growth >= times {
    panic("{times} rows that are gone still take {growth} bytes")
  }

  check_differences(group, 0, row, 1)
}

// Hands over a row in which each value is in two halves, and then puts them together.
fn adopt_and_repair() {
  var group = Group<Int>.new(), loaded = Row<Int>.new()
  half = width / 2
  for slot in 0..count { loaded.write(slot * width, width, slot) }
  loaded.copy_range(0, span, span)
  for slot in 0..count {
    loaded.erase(slot * width + half, half)
    loaded.erase(span + slot * width, half)
  }

  start = Clock.monotonic()
  row = group.adopt_row(loaded)
  Console.print("hand over, with each value split: {(Clock.monotonic() - start).ms()} ms")

  for slot in 0..count {
    group.copy_range(row, span + slot * width + half, row, slot * width + half, half)
  }

  check_values(group, row)
}

fn check_values(group: Group<Int>, row: Int) {
  for slot in 0..count {
    :whole(value) = group.read(row, slot * width, width) else panic("value {slot} isn't whole")
    if value != slot { panic("value {slot} is {value}") }
  }
}

fn main() {
  // This comes first, since memory that the rest had freed could hide any growth.
  timed("branch, write and drop 5 million times", () => branch_and_drop(5 * count))
  adopt_and_repair()

  var group = Group<Int>.new()
  original = group.add_row()
  timed("write in order", () => {
    for slot in 0..count { group.write(original, slot * width, width, slot) }
  })

  var branch = 0
  timed("branch", () => { branch = group.branch(original) })
  timed("compare equal rows", () => check_differences(group, original, branch, 0))
  for slot in 0..count { group.write(branch, slot * width + 2, 2, 0) }
  timed("compare, with each value split", () => check_differences(group, original, branch, count))

  spare = group.add_row()
  timed("copy all to another row", () => group.copy_range(original, 0, spare, 0, span))
  timed("join, splitting each value", () => {
    if not group.join(branch, original) { panic("the join changed nothing") }
  })

  timed("join again", () => {
    if group.join(branch, original) { panic("the second join changed something") }
  })

  check_differences(group, original, spare, count)
  timed("repair each from another row", () => {
    for slot in 0..count {
      group.copy_range(spare, slot * width + 2, original, slot * width + 2, 2)
    }
  })

  check_differences(group, original, spare, 0)
  check_values(group, original)
}
