import ./model { AnyRect, AnySelection, noise }

test "painting changes just the selected pixels" (sample: AnySelection, any_area: AnyRect) {
  area = any_area.rect().overlap(Rect.of_size(12, 12)) else return
  original = Patch(area, noise(area.width(), area.height(), 65535, seed: 1).rows)
  filtered = Patch(area, noise(area.width(), area.height(), 65535, seed: 2).rows)
  selection = sample.selection(12, 12)
  chosen = sample.chosen(12, 12)

  var tile = copy original
  selection.paint(edit tile, filtered)
  bounds = selection.bounds_in(area)
  var has_any = false
  for y in area.top..area.bottom {
    for x in area.left..area.right {
      expect tile.at(x, y) == if chosen[y][x] { filtered.at(x, y) } else { original.at(x, y) }
      if chosen[y][x] {
        expect bounds is some(found) and found.has(x, y) and area.covers(found)
      }

      has_any = has_any or chosen[y][x]
    }
  }

  expect (bounds is not none) == has_any
}

test "a mask's pixel is found on either side of a word's end" {
  x = each(63, 64, 65, 127, 128)
  var mask = Mask()
  mask.add_row(List.filled_by(200, at => u16(at == 0 or at == x or at == 199)))
  expect mask.bounds_in(Rect { left: 1, top: 0, right: x, bottom: 1 }) is none
  expect mask.bounds_in(Rect { left: 1, top: 0, right: x + 1, bottom: 1 }) is not none
  expect mask.bounds_in(Rect { left: x + 1, top: 0, right: 199, bottom: 1 }) is none
}
