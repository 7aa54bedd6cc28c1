// A picture of the sand, lit by a low sun from the top left. It's redrawn only where it changes.
import browser
import ../rules/mark { Mark }
import ../rules/sand { Height, Sand, Width }
import ../rules/spot { Area }

// How many grains a ridge's shadow reaches.
const shadow_reach = 3

// The light across the faint ripples of sand that nothing has touched.
const ripple = [0.0, 0.014, 0.022, 0.02, 0.008, -0.008, -0.022, -0.026, -0.014]

pub type Relief { sand: Sand, pub readonly picture: OffscreenCanvas }

pub fn Relief.new(width: Width, height: Height) -> Relief {
  relief = Relief { sand: Sand(width, height), picture: OffscreenCanvas(width, height) }
  relief.redraw(relief.sand.area())
  relief
}

pub fn Relief.show(edit self, marks: [Mark]) {
  if @sand.show(marks) is some(changed) { @redraw(changed) }
}

fn Relief.redraw(self, changed: Area) {
  pen = @picture.get_context("2d") else return
  area = relit_by(@sand, changed)
  image = ImageData(Uint8ClampedArray(pixels(@sand, area)), area.right - area.left)
  pen.put_image_data(image, area.left, area.top)
}

// A grain's light depends on its neighbors, so a change shows a little beyond its own area.
fn relit_by(sand: Sand, changed: Area) -> Area {
  Area {
    left: max(changed.left - 1, 0),
    top: max(changed.top - 1, 0),
    right: min(changed.right + shadow_reach, sand.width),
    bottom: min(changed.bottom + shadow_reach, sand.rows.size),
  }
}

fn pixels(sand: Sand, area: Area) -> List<u8> {
  var bytes = List.filled(4 * (area.right - area.left) * (area.bottom - area.top), u8(255)), at = 0
  drift = List.filled_by(
    sand.width,
    x => (40.0 + 9.0 * (F64(x) / 83.0).sin() + 14.0 * (F64(x) / 211.0).sin()).to_int_clamped(),
  )
  for y in area.top..area.bottom {
    for x in area.left..area.right {
      var light = sunlight(sand, x, y) + speckle(x, y)
      if sand.rows[y][x] == 0 { light += ripple[(y + drift[x]) % ripple.size] }
      bytes[at] = channel(233.0 + 132.0 * light)
      bytes[at + 1] = channel(200.0 + 154.0 * light)
      bytes[at + 2] = channel(151.0 + 122.0 * light)
      at += 4
    }
  }

  bytes
}

// This is 0 for level sand, more on a slope that faces the sun, and less in shade.
fn sunlight(sand: Sand, x: Int, y: Int) -> F64 {
  here = sand.rows[y][x]
  sunward = sand.rows[y][max(x - 1, 0)] + sand.rows[max(y - 1, 0)][x]
  leeward = sand.rows[y][min(x + 1, sand.width - 1)] + sand.rows[min(y + 1, sand.rows.size - 1)][x]
  overhang = sand.rows[max(y - shadow_reach, 0)][max(x - shadow_reach, 0)] - here
  slope = (F64(leeward - sunward) / 1100.0).clamp(-0.36, 0.3)
  shadow = (F64(overhang - 90) / 900.0).clamp(0.0, 0.18)

  // A hollow is darker whichever way it runs, so that a track along the sun's rays still shows.
  slope - shadow + (F64(here) / 1300.0).clamp(-0.26, 0.08)
}

fn speckle(x: Int, y: Int) -> F64 {
  var hash = (u32.wrap(x) *% 374761393) +% (u32.wrap(y) *% 668265263)
  hash = (hash ^ (hash >> 13)) *% 1274126177
  F64(hash >> 24) / 2600.0 - 0.05
}

fn channel(value: F64) -> u8 { u8(value.to_int_clamped(0, 255)) }
