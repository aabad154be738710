import ./helpers { slots_of }

fn longest(text: Str) -> Gap? { tallies(slots_of(text))[0]?.longest_gap(text.size) }

expect longest("a") == Gap { start: 0, length: 1 }
expect longest("-a--") == Gap { start: 1, length: 4 }
expect longest("a---aa") == Gap { start: 0, length: 4 }
expect longest("bc-") is none

test "the wrap into the next cycle counts as one gap" {
  expect longest("--a-a--") == Gap { start: 4, length: 5 }
  expect Gap { start: 4, length: 3 }.wraps(7) and not Gap { start: 4, length: 2 }.wraps(7)
}

test "gaps are the silences that someone would hear over two cycles" (is_reading: List<Bool>) {
  text = is_reading.map(it => if it { "a" } else { "b" }).join("")
  var heard = List<Gap>()
  for start in 0..text.size {
    if text[start] != 'a' { continue }
    silence = (text + text)[start + 1..].find('a') else panic("the second cycle has a reading")
    heard.push(Gap { start, length: silence + 1 })
  }

  expect all_gaps(slots_of(text), 0) == heard
  expect longest(text)?.length == heard.map(gap => gap.length).max()
}
