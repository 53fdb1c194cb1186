// What several files of tests share.
import runtime
import sim
import ../cells { Piece, Reading }

pub const lowest = Int.min_value()
pub const highest = Int.max_value()

// A value that can't be copied.
pub unique type Ticket { pub seat: Int }

// Describes a read, as in "a[0..2] gap(2) b[0..4]".
pub fn shown_reading(reading: Reading<Text>) -> Text {
  match reading {
    :whole(value) => "whole {value}"
    :pieces(pieces) => pieces.map(shown_piece).join(" ")
  }
}

pub fn shown_piece(piece: Piece<Text>) -> Text {
  fragment = piece.fragment else return "gap({piece.size})"
  "{fragment.value}[{fragment.start}..{fragment.start + piece.size}]"
}

// The steps that the test runner sees some work take, and the bytes that it allocates. Unlike a
// time, those are the same in every run.
pub data Cost { steps: Int, bytes: Int }

pub fn cost_of(work: fn()) -> Cost {
  var steps = 0
  bytes = sim.bytes_allocated(() => {
    start = steps_so_far()
    work()
    steps = steps_so_far() - start
  })

  Cost { steps, bytes }
}

fn steps_so_far() -> Int {
  runtime.read(:test_steps) else panic("tests count their steps")
}
