test "tied formats share a rank and name each other" {
  trials = [
    Trial { name: "c", misses: ["x", "y"] },
    Trial { name: "b", misses: ["x"] },
    Trial { name: "a", misses: ["y"] },
  ]

  expect standings(trials, 3) == """
    1. a fits 2 of 3, tied with b
       y
    1. b fits 2 of 3, tied with a
       x
    3. c fits 1 of 3
       x
       y
    No format fits every reading.

    """
}

type MissCount = Int where 0 <= it <= 3

test "ties are reported, whatever order the formats come in" (
  counts: [MissCount; 5],
  a: MissCount,
  b: MissCount,
) {
  var trials =
    List.filled_by(5, at => Trial { name: "f{at}", misses: List.filled(counts[at], "x") })
  text = standings(trials, 3)
  for at, count in counts {
    is_tied = counts.count(other => other == count) > 1
    expect text.contains("f{at} fits {3 - count} of 3{if is_tied { ", tied with" } else { "\n" }}")
  }

  trials.reverse()
  trials.swap(a, b)
  expect standings(trials, 3) == text
}
