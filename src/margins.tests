fn numbers(squares: Int, side: F64, cells: Count) -> List<Int> {
  marks(squares, side, cells, 18.0).map(mark => mark.number)
}

test "numbers every cell if there's room, and otherwise round ones, afresh in each square" {
  expect numbers(2, 480.0, 3) == [1, 2, 3, 1, 2, 3]
  expect numbers(2, 120.0, 20) == [1, 5, 10, 15, 20, 5, 10, 15, 20]
}

test "leaves out some squares if they're smaller than a number" {
  expect marks(5, 10.0, 10, 18.0).map(mark => (mark.number, mark.at))
    == [(1, 0.5), (1, 20.5), (1, 40.5)]
}

type Many = Int where 1 <= it <= 2000

test "each number is beside its own cell, and clear of the others" (squares: Many, cells: Many) {
  side = 960.0 / F64(squares)
  chosen = marks(squares, side, cells, 18.0)
  expect chosen.size >= min(squares * cells, 10)
  for index, mark in chosen {
    cell = (mark.at / side * F64(cells)).floor().to_int() else panic("it's on the page")
    expect cell < squares * cells and mark.number == cell % cells + 1
    if index > 0 { expect mark.at - chosen[index - 1].at >= 18.0 }
  }
}
