// Follows a pointer through a program's memory, as a debugger might. Two of its bytes are saved and
// overwritten, the damaged pointer is copied, and the saved bytes then repair the copy.
import ../cells { Piece, Row }

fn describe(piece: Piece<Text>) -> Text {
  if piece.whole() is some(value) { return value }
  fragment = piece.fragment else return "{piece.size} unwritten"
  "{fragment.value}[{fragment.start}..{fragment.start + piece.size}]"
}

fn show(label: Str, memory: Row<Text>, offset: Int, size: Int) {
  contents = match memory.read(offset, size) {
    :whole(value) => "all of {value}"
    :pieces(pieces) => pieces.map(describe).join(", ")
  }

  Console.print("{label}: {contents}")
}

fn main() {
  var memory = Row<Text>.new()
  memory.write(0, 8, "pointer")
  show("written", memory, 0, 8)

  memory.copy_range(source: 2, target: 100, size: 2)
  memory.fill(2, 2, "zero")
  show("overwritten", memory, 0, 8)

  memory.copy_range(source: 0, target: 32, size: 8)
  show("copied", memory, 32, 12)

  memory.copy_range(source: 100, target: 34, size: 2)
  show("repaired", memory, 32, 8)

  memory.erase(36, 4)
  show("erased", memory, 32, 8)
}
