// The sand, as a height for every grain. This is where later marks cover earlier ones.
import ./mark { Mark }
import ./spot { Across, Area, Down }

// A bed of sand may be smaller than the enclosure, as the field guide's pictures are.
pub type Width = Int where 0 <= it <= spot.width
pub type Height = Int where 0 <= it <= spot.height

// The height of a grain is whatever the last mark to cover it made it.
spec fn surface(marks: [Mark], x: Across, y: Down) -> Int {
  last = marks.last() else return 0
  if last.covers(x, y) { last.height_at(x, y) } else { surface(marks[..marks.size - 1], x, y) }
}

pub type Sand {
  pub readonly width: Width,
  pub readonly rows: List<List<Int>>,
  // What has been pressed into it, oldest first.
  pub readonly marks: List<Mark>,
}
  claim @rows.size <= spot.height
  claim every y in 0..@rows.size { @rows[y].size == @width }
  claim every y in 0..@rows.size {
    every x in 0..@width { @rows[y][x] == surface(@marks, x, y) }
  }

pub fn Sand.new(width: Width, height: Height) -> Sand {
  claim result.marks.is_empty() and result.width == width and result.rows.size == height

  Sand { width, rows: List.filled(height, List.filled(width, 0)), marks: [] }
}

pub fn Sand.area(self) -> Area { Area { left: 0, top: 0, right: @width, bottom: @rows.size } }

// Makes the sand hold just these marks, and returns the area that has to be drawn again, if any.
// It's quick when they go on from those that it has, as they do while a replay plays.
pub fn Sand.show(edit self, marks: [Mark]) -> Area? {
  claim @marks == marks and @width == old @width and @rows.size == old @rows.size

  // No grain changes outside that area, so none is left stale in the picture.
  claim every y in 0..@rows.size {
    every x in 0..@width {
      (result is some(area) and area.has(x, y)) or surface(marks, x, y) == surface(old @marks, x, y)
    }
  }

  // Winding back works out no grain again but those that lay under the marks that go.
  spec held = old @marks
  claim before Mark.height_at(_, x, y) {
    if marks.size <= held.size and held[..marks.size] == marks {
      any gone in held[marks.size..] { gone.area().has(x, y) }
    }
  }

  shared = shared_start(@marks, marks)
  changed = area_of(@marks[shared..] + marks[shared..])
  prove every y in 0..@rows.size {
    every x in 0..@width {
      (changed is some(area) and area.has(x, y)) or surface(marks, x, y) == surface(@marks, x, y)
    }
  } by {
    if not (changed is some(area) and area.has(x, y)) {
      misses_change_nothing(@marks, x, y, shared)
      misses_change_nothing(marks, x, y, shared)
    }
  }

  if shared < @marks.size { @wind_back(shared) }
  for next in @marks.size..marks.size { @press(marks[next]) }
  changed
}

// How many marks two lists begin with alike.
fn shared_start(ours: [Mark], theirs: [Mark]) -> Size {
  claim result <= min(ours.size, theirs.size) and ours[..result] == theirs[..result]

  var shared = 0
  while shared < min(ours.size, theirs.size) and ours[shared] == theirs[shared] { shared += 1 }
  shared
}

fn area_of(marks: [Mark]) -> Area? {
  claim every mark in marks { result is some(area) and area.joined(mark.area()) == area }

  var area = (try marks.first()).area()
  for mark in marks { area = area.joined(mark.area()) }
  area
}

// Takes away all but the first `staying` marks.
fn Sand.wind_back(edit self, staying: Size) {
  require staying <= @marks.size
  claim @marks == (old @marks)[..staying] and @width == old @width and @rows.size == old @rows.size

  for y in 0..@rows.size {
    invariant every row in 0..@rows.size {
      @rows[row].size == @width and every x in 0..@width {
        @rows[row][x] == surface(if row < y { @marks[..staying] } else { @marks[..] }, x, row)
      }
    }

    wind_back_row(edit @rows[y], y, @marks, staying)
  }

  @marks.truncate(staying)
}

// Bares the grains under the marks that go, and looks back for the last other mark to cover each.
fn wind_back_row(edit row: List<Int>, y: Down, marks: [Mark], staying: Size) {
  require row.size <= spot.width and staying <= marks.size
  proved require every x in 0..row.size { row[x] == surface(marks, x, y) }
  claim row.size == old row.size
  claim every x in 0..row.size { row[x] == surface(marks[..staying], x, y) }

  var is_bare = under(marks[staying..], y, row.size)
  prove every x in 0..row.size { is_bare[x] or row[x] == surface(marks[..staying], x, y) } by {
    if not is_bare[x] { misses_change_nothing(marks, x, y, staying) }
  }

  if not is_bare.has(true) { return }
  for index in reverse 0..staying {
    invariant is_bare.size == row.size and row.size == old row.size
    invariant every x in 0..row.size {
      surface(marks[..staying], x, y)
        == if is_bare[x] { surface(marks[..index], x, y) } else { row[x] }
    }

    invariant every x in 0..row.size {
      if is_bare[x] {
        any gone in marks[staying..] { gone.area().has(x, y) }
      }
    }

    press_where_bare(edit row, edit is_bare, y, marks[index])
  }

  for x in 0..row.size {
    if is_bare[x] { row[x] = 0 }
  }
}

// Which grains of a row are in the area of any of these marks.
fn under(marks: [Mark], y: Down, width: Width) -> List<Bool> {
  claim result.size == width
  claim every x in 0..width {
    result[x] == any mark in marks { mark.area().has(x, y) }
  }

  var is_under = List.filled(width, false)
  for mark in marks {
    (left, right) = span(mark, y, width)
    for x in left..right { is_under[x] = true }
  }

  is_under
}

fn press_where_bare(edit row: List<Int>, edit is_bare: List<Bool>, y: Down, mark: Mark) {
  require row.size <= spot.width and is_bare.size == row.size
  claim row.size == old row.size and is_bare.size == row.size
  claim every x in 0..row.size {
    if (old is_bare)[x] and mark.covers(x, y) {
      not is_bare[x] and row[x] == mark.height_at(x, y)
    } else {
      is_bare[x] == (old is_bare)[x] and row[x] == (old row)[x]
    }
  }

  (left, right) = span(mark, y, row.size)
  for x in left..right {
    if is_bare[x] and mark.covers(x, y) {
      is_bare[x] = false
      row[x] = mark.height_at(x, y)
    }
  }
}

// The part of a row that's in a mark's area.
fn span(mark: Mark, y: Down, width: Size) -> (Int, Int) {
  area = mark.area()
  if area.top <= y < area.bottom { (max(area.left, 0), min(area.right, width)) } else { (0, 0) }
}

fn Sand.press(edit self, mark: Mark) {
  claim @marks == old @marks + [mark]

  area = mark.area()
  for y in max(area.top, 0)..min(area.bottom, @rows.size) {
    invariant every row in 0..@rows.size {
      every x in 0..@width {
        @rows[row][x]
          == if row < y and mark.covers(x, row) {
            mark.height_at(x, row)
          } else {
            surface(@marks, x, row)
          }
      }
    }

    press_row(edit @rows[y], y, mark)
  }

  @marks.push(mark)
}

fn press_row(edit row: List<Int>, y: Down, mark: Mark) {
  require row.size <= spot.width
  claim row.size == old row.size
  claim every x in 0..row.size {
    row[x] == if mark.covers(x, y) { mark.height_at(x, y) } else { (old row)[x] }
  }

  area = mark.area()
  for x in max(area.left, 0)..min(area.right, row.size) {
    if mark.covers(x, y) { row[x] = mark.height_at(x, y) }
  }
}

// Nothing of an earlier mark shows through the last one to cover a grain.
pub proof fn later_marks_cover_earlier(sand: Sand, x: Across, y: Down, latest: Size) {
  require x < sand.width and y < sand.rows.size and latest < sand.marks.size
  require sand.marks[latest].covers(x, y)
  require every later in latest + 1..sand.marks.size { not sand.marks[later].covers(x, y) }
  claim sand.rows[y][x] == sand.marks[latest].height_at(x, y)

  misses_change_nothing(sand.marks, x, y, latest + 1)
}

// No track appears where nothing has touched the sand.
pub proof fn untouched_sand_is_level(sand: Sand, x: Across, y: Down) {
  require x < sand.width and y < sand.rows.size
  require every mark in sand.marks { not mark.covers(x, y) }
  claim sand.rows[y][x] == 0

  misses_change_nothing(sand.marks, x, y, 0)
}

proof fn misses_change_nothing(marks: [Mark], x: Across, y: Down, first: Size) {
  require first <= marks.size
  require every later in first..marks.size { not marks[later].covers(x, y) }
  claim surface(marks, x, y) == surface(marks[..first], x, y)

  if first < marks.size { misses_change_nothing(marks[..marks.size - 1], x, y, first) }
}
