fn expect_cells(numbers: [Int]) {
  var counter = Counter(), out = [u8(0); room]
  for number in numbers {
    size = counter.put(number, edit out, 0)
    expect out[..size] == "{number},".bytes
  }
}

test "counts from zero" { expect_cells(List.filled_by(2100, number => number)) }

test "counts past each power of ten, and up to the largest Int" {
  expect_cells(List.filled_by(18 * 3, at => 10.pow(at / 3 + 1) + at % 3 - 1) + [Int.max_value()])
}

test "numbers may come in any order" (numbers: List<Size>) { expect_cells(numbers) }
