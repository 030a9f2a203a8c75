fn expect_spelled(numbers: [u64]) {
  var column = [u64(0); block_size], words = Words(), spelled = [u8(0); width]
  column[..numbers.size].copy_from(numbers)
  words.spell(column, numbers.size)
  for at, number in numbers {
    words.copy_to(at, edit spelled, 0)
    expect spelled.map(digit => digit + '0') == number.zero_pad(width).bytes
  }
}

test "any numbers are spelled" (numbers: [u64; 11]) { expect_spelled(numbers) }

test "numbers are spelled on both sides of each carry" (number: u64) {
  for places in 0..20 {
    round = number.round_down(u64(10).pow(places))
    expect_spelled([round, round -% 1, u64(10).pow(places), u64(10).pow(places) - 1])
  }
}

test "every group of four digits is spelled" {
  for start in 0..10_000 by 100 {
    expect_spelled(List.filled_by(100, at => u64(start + at) * 1_0001_0001_0001))
  }
}
