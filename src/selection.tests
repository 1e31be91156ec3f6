import tasks
import ./model { AnyRect, AnySelection, noise }

test "painting changes just the selected pixels" (sample: AnySelection, any_area: AnyRect) {
  area = any_area.rect().overlap(Rect.of_size(12, 12)) else return
  original = Patch(area, noise(area.width(), area.height(), 65535, seed: 1).rows)
  filtered = Patch(area, noise(area.width(), area.height(), 65535, seed: 2).rows)
  selection = sample.selection(12, 12)
  chosen = sample.chosen(12, 12)

  var tile = copy original
  selection.paint(edit tile, filtered)
  bounds = selection.bounds_in(area)
  var has_any = false
  for y in area.top..area.bottom {
    for x in area.left..area.right {
      expect tile.at(x, y) == if chosen[y][x] { filtered.at(x, y) } else { original.at(x, y) }
      if chosen[y][x] {
        expect bounds is some(found) and found.has(x, y) and area.covers(found)
      }

      has_any = has_any or chosen[y][x]
    }
  }

  expect (bounds is not none) == has_any
}

test "a cancel doesn't wait for a tile to be painted through a mask" {
  area = Rect.of_size(2, 40)
  selection = AnySelection { rectangles: [], mask_seed: 1 }.selection(2, 40)
  _ = tasks.within(1s, () => {
    _ = tasks.sleep(2s)
    var tile = Patch.black(area)
    expect selection.paint(edit tile, Patch.black(area)) fails cancel.Canceled {}
  })
}

test "a mask's pixel is found on either side of a word's end" {
  x = each(63, 64, 65, 127, 128)
  var mask = Mask()
  mask.add_row(List.filled_by(200, at => u16(at == 0 or at == x or at == 199)))
  expect mask.bounds_in(Rect { left: 1, top: 0, right: x, bottom: 1 }) is none
  expect mask.bounds_in(Rect { left: 1, top: 0, right: x + 1, bottom: 1 }) is not none
  expect mask.bounds_in(Rect { left: x + 1, top: 0, right: 199, bottom: 1 }) is none
}

test "a sweep counts each selected pixel once" (sample: AnySelection, any_area: AnyRect) {
  area = any_area.rect().overlap(Rect.of_size(12, 12)) else return
  selection = sample.selection(12, 12)
  var sweep = Sweep(area)
  for row in sample.chosen(12, 12)[area.top..area.bottom] {
    var counts = List.filled(area.width(), i16(0))
    sweep.count_row(selection, edit counts, 1)
    expect counts == row[area.left..area.right].map(is_chosen => i16(is_chosen))
  }
}

test "a sweep finds a mask's runs, wherever its words end" (runs: [u8; 4], left: u8, width: u8) {
  var pixels = List<u16>(), mask = Mask()
  for at, length in runs { pixels.grow_by(length, u16(at % 2)) }
  pixels.grow_to(1024, 0)
  mask.add_row(pixels)

  area = Rect { left, top: 0, right: Int(left) + 3 * Int(width) + 1, bottom: 1 }
  var sweep = Sweep(area), counts = List.filled(area.width(), i16(0))
  sweep.count_row(Selection([], mask), edit counts, 1)
  expect counts == pixels[area.left..area.right].map(pixel => i16(pixel))
}
