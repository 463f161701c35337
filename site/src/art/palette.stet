// Each trail is worked on wool of its own color.
import ../rules/passes { Pass }
import ./dye { Dye }

pub data Palette {
  cloth: Dye,
  peaks: Dye,
  hills: Dye,
  earth: Dye,
  grass: Dye,
  words: Dye,
  sun: Dye,
}

table hexes(pass: Pass) -> [u32; 7] {
  :meadow      => [0xefe2c4, 0xa3b4c2, 0x9fb274, 0x3d5e3a, 0x8db34e, 0xa82a36, 0xeeab2a]
  :windy_gap   => [0xc9dcdc, 0x93a3c0, 0xb7b083, 0x54506e, 0xd8be62, 0x26406e, 0xf6d77a]
  :low_wood    => [0xe6e3b8, 0xa9bda0, 0x7fa585, 0x27483f, 0x6fae5c, 0x6b3020, 0xf0b840]
  :gorge       => [0xf3d9b4, 0xdfae94, 0x9db3a0, 0x74332a, 0xcfa548, 0x1c5560, 0xe2672e]
  :salt_flats  => [0xf2dcd8, 0xb9a9cc, 0xa9c8cc, 0x356674, 0xf1ece0, 0x7a2a5c, 0xee7f6d]
  :summit      => [0x27335c, 0x46548a, 0x566f96, 0x1c2340, 0xcfdcec, 0xf2d58a, 0xf4ecd2]
  :market_road => [0xf4c896, 0xc48f9b, 0xa3889f, 0x4d2c50, 0xa5b04e, 0x5c1f45, 0xd8433a]
}

pub fn of(pass: Pass) -> Palette {
  [cloth, peaks, hills, earth, grass, words, sun] =
    hexes(pass).map(hex => Dye(hex)) else panic("a row has seven colors")
  Palette { cloth, peaks, hills, earth, grass, words, sun }
}
