// How high the chick jumps, for the game and for the generators that plan its flights.

pub const feathers_per_trip = 3
pub const feathers_per_spring = 6

// The jump stops growing here, though only in the Endless Valley.
pub const highest_spring = 4

// How many steps above its perch the chick gets by jumping.
pub fn spring_with(feathers: Int, is_endless: Bool = false) -> Int {
  steps = 1 + feathers / feathers_per_spring
  if is_endless { min(steps, highest_spring) } else { steps }
}
