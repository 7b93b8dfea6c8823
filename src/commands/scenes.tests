// The scenes that the tests of several topics share.

pub const white_cube = "stone white #ffffff\nblock white 0..1 0..1 0..1\n"

pub const short_day = white_cube + "day 65 12-21 80000\n"

pub const well = """
  stone sand #d9b382
  block sand -1..2 -1..2 -2..1
  repeat 2 0 0 -1
    carve 0..1 0..1 0..1
  end
  water 0
  sun 180 60 80000
  landing rim -1..2 -1..0 1
  landing floor 0..1 0..1 -1

  """

pub const monsoon = """
  stone s #d9b382
  sun 200 55 80000
  water -4
  block s -8..8 -4..4 -10..0
  carve -7..-1 -3..3 -8..0
  carve 2..6 -2..2 -8..-5
  landing vault 2..6 -2..2 -8
  """

pub const cistern = """
  stone white #ffffff
  water 2 #ffffff
  block white 0..10 0..3 0..5
  carve 0..1 1..2 1..2  // a drowned door in the west side
  carve 1..3 1..2 1..4  // a cistern behind it
  carve 3..4 1..2 3..4  // a ledge in its trapped air
  carve 5..7 1..2 1..4  // a vault with no door, which the water level passes through
  carve 8..9 1..2 0..4  // a shaft that is open only underneath
  landing roof 0..10 0..3 5
  landing cistern 1..3 1..2 1
  landing ledge 3..4 1..2 3
  landing vault 5..7 1..2 1
  """

pub const midwinter = """
  stone white #ffffff
  day 60 12-21 80000
  sky 20000
  water 0 #ffffff
  block white 0..9 0..4 -4..0
  carve 1..3 1..3 -3..0   // a pool, full to the brim
  carve 6..8 1..3 -3..-1  // a vault with no door
  landing top 0..9 0..4 0
  landing pool 1..3 1..3 0
  landing bed 1..3 1..3 -3
  landing vault 6..8 1..3 -3
  landing air 0..9 0..4 2

  """

pub const bridged_tank = """
  stone black #000000
  day -35 06-05 90000
  sky 0
  water -2 #000000
  block black -7..7 -4..4 -5..0
  carve -6..6 -3..3 -4..0        // a tank
  block black 4..6 -3..3 -4..-2  // a step at its east end, level with the water
  block black -2..2 -4..4 -1..0  // a bridge
  landing rim 6..7 -4..4 0
  landing step 4..6 -1..1 -2
  landing pool 2..4 -1..1 -2
  landing both 2..6 -1..1 -2
  landing arch -1..1 -1..1 -2

  """
