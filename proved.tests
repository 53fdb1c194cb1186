const readme: [u8] = embed "README.md"
const source: [u8] = embed "proved.stet"

test "README.md converts addresses with the functions that are proved" {
  start = each("fn offset_of(", "fn address_of(")
  proved_line = try source.utf8_lossy().lines().first_where(line => line.starts_with(start))
  expect readme.utf8_lossy().lines().has(proved_line)
}

test "a value can lie across the middle of the addresses, or at either end" {
  address: u64 = each(0, 0x7fff_ffff_ffff_fffc, 0xffff_ffff_ffff_fff8)
  var row = Row<Text>.new()
  row.write(offset_of(address), 8, "a")
  expect row.read(offset_of(address), 8) is :whole(value) and value == "a"

  last = try row.first_piece(offset_of(address + 7), 1)
  expect address_of(last.offset) == address + 7 and last.fragment?.start == 7
}

test "a value can't run past the highest address and into address 0" {
  var row = Row<Text>.new()
  expect row.write(offset_of(0xffff_ffff_ffff_fffc), 8, "a") fails :past_end(_, 8)

  first = try row.first_piece(offset_of(0), 4)
  expect first.size == 4 and first.fragment is none
}
