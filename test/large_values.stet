// Loads 1 GiB as pages, and checks that handing them over doesn't take room for them again.
import ../cells { Group, Row }
import ./support/measure { resident_bytes }

const page_count = 262_144
const page_size = 4096
const most_growth = 100_000_000

type Page = [u8; page_size]

fn loaded_row() -> Row<Page> {
  var row = Row<Page>.new()
  for n in 0..page_count { row.write(n * page_size, page_size, [u8.wrap(n); page_size]) }
  row
}

fn hand_over(label: Str, take row: Row<Page>, before: Int) -> Group<Page> {
  var group = Group<Page>.new()
  start = Clock.monotonic()
  _ = group.adopt_row(row)
  time = Clock.monotonic() - start
  growth = resident_bytes() - before
  Console.print("{label}: {time.ms()} ms, {growth / 1_000_000} MB")
  if growth >= most_growth { panic("the hand-over took {growth} bytes") }
  group
}

fn check_page_5(group: Group<Page>) {
  :whole(page) = group.read(0, 5 * page_size, page_size) else panic("page 5 isn't whole")
  if not page.all(byte => byte == 5) { panic("page 5 has the wrong bytes") }
}

fn main() {
  given = loaded_row()
  first = hand_over("hand over the row", given, resident_bytes())

  // The first group stays until the end, since memory that it had freed could hide any growth.
  var kept = loaded_row()
  before = resident_bytes()
  second = hand_over("hand over a copy", copy kept, before)
  kept.erase(5 * page_size, page_size)
  if kept.read(5 * page_size, page_size) is :whole(_) { panic("page 5 wasn't erased") }

  check_page_5(first)
  check_page_5(second)
}
