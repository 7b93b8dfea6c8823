// A stepwell after Chand Baori: criss-crossing stairs on three sides, and galleries on the north.
// One cell is one step. x runs east, y north and z up, and the ground is at z = 0.
stone sand #cfae84
stone pale #e4d6bc
stone rose #c79478

sun 200 52 70000
sky 20000
water -43 #2f7566

// The ground, and a pit that narrows by six terraces.
block sand -42..42 -42..42 -50..0
carve -34..34 -34..34 -7..0
carve -30..30 -30..30 -14..-7
carve -26..26 -26..26 -21..-14
carve -22..22 -22..22 -28..-21
carve -18..18 -18..18 -35..-28
carve -14..14 -14..14 -42..-35
carve -10..10 -10..10 -48..-42

// The east side, which is copied to the south and the west.
around 3
  // Double flights of stairs stand against each wall, and every second row is staggered.
  repeat 3 -8 0 -14
    mirror y
      repeat 2 0 16 0
        repeat 7 0 1 -1
          block pale 32..34 0..1 -7..0
          block pale 28..30 8..9 -14..-7
        end
        repeat 7 0 -1 -1
          block pale 32..34 15..16 -7..0
          block pale 28..30 7..8 -14..-7
        end
      end
    end
  end
end

// The north wall, with a tower that rises a storey above the ground.
block sand -42..42 12..42 -50..0
block rose -14..14 10..22 -48..7
block pale -15..15 9..23 6..7
repeat 2 20 0 0
  block pale -13..-7 12..18 7..8
  block pale -12..-8 13..17 8..10
  block pale -11..-9 14..16 10..11
end

// Seven galleries, each behind an arcade and a ledge.
repeat 7 0 0 -7
  block pale -14..14 8..22 -1..0
  carve -13..13 11..21 0..6
  repeat 4 6 0 0
    carve -11..-7 10..11 0..4
    carve -10..-8 10..11 4..5
  end
end

// Niches in the wall on each side of the tower.
mirror x
  repeat 3 5 0 0
    carve 16..19 12..14 -6..-2
  end
  repeat 2 5 0 0
    carve 16..19 12..14 -13..-9
  end
  carve 16..19 12..14 -20..-16
end

// A vault with no door.
carve -6..6 24..34 -28..-20

landing ground -34..34 -42..-34 0
repeat 6 0 4 -7
  landing terrace -10..10 -32..-30 -7
end
repeat 6 0 0 -7
  landing gallery -13..13 11..21 -7
end
landing pool -10..10 -10..10 -43
landing vault -6..6 24..34 -28
