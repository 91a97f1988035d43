// The slots that were active in the last few steps. This stands in for the textbook's eligibility
// trace for each weight, which would cost a pass over the whole table at every step.
import ./tiles { Slots }

pub const max_steps = 8

// How many steps ago something happened. The latest step's age is 0.
pub type Age = Int where 0 <= it < max_steps

// A ring, in which `newest` moves backward.
pub type Trail {
  steps: [Slots; max_steps] = [[0; tiles.grid_count]; max_steps],
  newest: Age = 0,
  pub readonly size: Size = 0,
} where size <= max_steps

pub fn Trail.new() -> Trail { Trail {} }

pub inline fn Trail.at(self, age: Age) -> read Slots {
  require age < @size

  @steps[(@newest + age) % max_steps]
}

// Adds the latest step. If the trail is full, the oldest drops off.
pub inline fn Trail.push(edit self, slots: Slots) {
  claim @size == min(old @size + 1, max_steps)
  claim @at(0) == slots
  claim every age in 1..@size { @at(age) == (old self).at(age - 1) }

  @newest = (@newest + max_steps - 1) % max_steps
  @steps[@newest] = slots
  @size = min(@size + 1, max_steps)
}

pub inline fn Trail.clear(edit self) {
  claim @size == 0

  @size = 0
}
