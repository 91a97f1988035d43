import ./made_up { erratic_steps, made_up_search }

expect eighths_between(2048, 4096) == [3840, 3584, 3328, 3072, 2816, 2560, 2304]
expect eighths_between(12, 25) == [23, 21, 20, 18, 16, 15, 13]
expect eighths_between(3, 6) == [5, 4]
expect eighths_between(1, 2) == []

fn Search.sizes(self) -> List<Int> { @trials().map(tried => Int(tried.slot_count())) }

test "kept is rounded down and can pass 100, and exactly the goal meets it" {
  (steps, kept, meets) = each((899, 89, false), (900, 90, true), (1089, 108, true))
  search = made_up_search(1, 90, 1, _ => steps)
  expect search.kept(search.trials()[0]) == kept and (search.enough() == 1) == meets
}

test "if the first size misses, no other is shown, even if it would meet" {
  search = made_up_search(64, 90, each(1, 4), size => if size == 64 { 100 } else { 1000 })
  expect search.sizes() == [64] and search.enough() is none
}

test "the search stops at the first eighth that misses, even if smaller ones would meet" {
  search = made_up_search(64, 90, each(1, 3, 30), size => if size is 16 | 26 { 100 } else { 1000 })
  expect search.sizes() == [64, 32, 30, 28, 26, 16] and search.enough() == 28
}

// The search, one size at a time. It returns the sizes in the order that they were tried.
fn plain_search(largest: Int, meets: fn(Int) -> Bool) -> List<Int> {
  var tried: List<Int> = [largest], low = largest
  while meets(low) and low > 1 {
    low /= 2
    tried.push(low)
  }

  if meets(low) or low == largest { return tried }
  high = tried[tried.size - 2]
  for k in [7, 6, 5, 4, 3, 2, 1] {
    size = low + (high - low) * k / 8
    if tried.has(size) { continue }
    tried.push(size)
    if not meets(size) { break }
  }

  tried
}

fn expect_plain_search(largest: SlotCount, sizes_at_once: Size, seed: u64) {
  search = made_up_search(largest, 90, sizes_at_once, size => erratic_steps(size, seed))
  expected = plain_search(largest, size => erratic_steps(size, seed) >= 900)
  expect search.yardstick.mapping == :collision_free
  expect search.sizes() == expected.sorted().reversed()
  expect search.enough() == expected.filter(size => erratic_steps(size, seed) >= 900).min()
}

type FewSizes = Size where 1 <= it <= 24

test "it agrees with a plain search, however many sizes are trained ahead" (
  largest: SlotCount,
  sizes_at_once: FewSizes,
  seed: u64,
) {
  expect_plain_search(largest, sizes_at_once, seed)
}

test "it agrees in small tables, whose eighths repeat" {
  for largest in 1..=40 {
    for seed in 0..30 { expect_plain_search(largest, 1 + seed % 4, u64(seed)) }
  }
}
