type Small = Int where 1 <= it <= 9

fn rect(text: Str) -> Rect { Rect.read(text) else panic("not a rectangle") }

test "a rectangle reads back from its text" {
  text = each("0,0,1,1", "-3,4,10,2", "1000000000,-1000000000,1000000000,1")
  expect rect(text).text() == text
}

test "an empty, huge or misspelled rectangle is refused" {
  text =
    each("", "1,2,3", "1,2,3,4,5", "0,0,0,1", "0,0,1,-1", "a,0,1,1", "9223372036854775807,0,1,1")
  expect Rect.read(text) is none
}

test "rectangles that only touch don't overlap" {
  expect rect("0,0,4,4").overlap(rect("4,0,4,4")) is none
  expect rect("0,0,4,4").overlap(rect("3,-1,4,3")) == rect("3,0,1,2")
}

test "a hull covers both rectangles" {
  expect rect("0,5,1,1").hull(rect("3,2,2,2")) == rect("0,2,5,4")
}

test "a border stops at the bounds" {
  expect rect("1,5,2,2").with_border(3, rect("0,0,20,8")) == rect("0,2,6,6")
}

test "each pixel of an area is in just one piece, that of its tile" (
  left: Small,
  top: Small,
  size: (Small, Small),
  tile_size: Small,
) {
  grid = Grid { width: 18, height: 18, tile_size }
  area = rect("{left - 1},{top - 1},{size.0},{size.1}")
  var pieces = List<(Cell, Rect)>()
  grid.each_piece(area, (cell, piece) => pieces.push((cell, piece)))

  expect pieces.map(((cell, _)) => cell).is_sorted()
  for y in 0..18 {
    for x in 0..18 {
      holders = pieces.filter(((_, piece)) => piece.has(x, y)).map(((cell, _)) => cell)
      expect holders.size == Int(area.has(x, y))
      expect holders.all(cell => cell == Cell { row: y / tile_size, column: x / tile_size })
    }
  }
}
