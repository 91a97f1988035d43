// The sizes of table that the dial, the sweep and the search go through.
import ./tiles { SlotCount }

pub spec fn is_descending(sizes: [SlotCount]) -> Bool {
  every later in 0..sizes.size {
    every earlier in 0..later { sizes[earlier] > sizes[later] }
  }
}

// Each size is half of the one before, rounded down, and the last is 1.
pub fn halvings(largest: SlotCount) -> List<SlotCount> {
  claim is_descending(result)
  claim result.first() == largest

  var sizes: List<SlotCount> = [largest], size = largest
  while size > 1 {
    size /= 2
    sizes.push(size)
  }

  sizes
}
