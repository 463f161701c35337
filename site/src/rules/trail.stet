// What makes one trail different from another.
import ./llama { Character }
import ./terrain { Terrain }

// A hand-packed crossing starts with empty baskets, lower stakes and a tied herd.
pub table Way  | title: Str {
  ready_packed | "Ready-packed"
  hand_packed  | "Hand-packed"
}

pub data Bearer { character: Character, limit: Int }

// The wind is an acceleration to the right, which only a potato in midair feels.
pub data Wind { steady: F64 = 0.0, gusts: F64 = 0.0 }

pub fn Wind.at(self, seconds: F64) -> F64 {
  @steady + @gusts * (0.75 * (seconds * 0.7).sin() + 0.25 * (seconds * 1.7).sin())
}

// The sum of `at` over time, which says how far something light has been blown.
pub fn Wind.run(self, seconds: F64) -> F64 {
  @steady * seconds
    - @gusts * (0.75 / 0.7 * (seconds * 0.7).cos() + 0.25 / 1.7 * (seconds * 1.7).cos())
}

// The leader starts at x = 0, and has arrived at x = `length`.
pub data Trail {
  length: Size,
  bearers: List<Bearer>,
  terrain: Terrain,

  // Where the tip of each low branch hangs.
  branches: List<Size> = [],
  wind: Wind = Wind {},
  way: Way = :ready_packed,
}
