import ../rules/spot { Spot }

const side = 40

test "no pixel changes outside the part that's redrawn" (x: u8, y: u8) {
  to = Spot.nearest(x % side, y % side)
  pit = Mark { from: Spot { x: 20, y: 20 }, to, radius: 6, depth: 1100 }
  var bed = Sand(side, side)
  before = pixels(bed, bed.area())
  changed = bed.show([pit]) else panic("the mark is new")
  after = pixels(bed, bed.area())
  for at in 0..after.size {
    expect before[at] == after[at] or relit_by(bed, changed).has(at / 4 % side, at / 4 / side)
  }
}
