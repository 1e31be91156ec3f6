import tasks
import ./geometry { Grid }
import ./job { Feather }
import ./model { Image, noise }

fn job_for(bounds: Rect, selected: Rect, feather: Feather) -> Job {
  Job {
    grid: Grid { width: bounds.width(), height: bounds.height(), tile_size: 256 },
    stack: [:invert],
    selection: Selection([selected]),
    feather,
    view: none,
    memory_limit: 0,
    workers: 1,
  }
}

// Fades a pixel of gray and alpha whose filtered value counts 3 times, and its original one twice.
fn mix(filtered: List<u16>, original: List<u16>) -> List<u16> {
  (bounds, area) = (Rect.of_size(5, 1), Rect { left: 2, top: 0, right: 3, bottom: 1 })
  var tile = Picture.of_rows(area, filtered.map(value => [[value]]))
  job = job_for(bounds, Rect.of_size(4, 1), 2)
  fade(edit tile, Picture.of_rows(area, original.map(value => [[value]])), job)
  tile.channels.map(patch => patch.rows[0][0])
}

test "a faded color is weighted by alpha, unless the pixel stays clear" {
  expect mix([100, 9], [0, 9]) == [60, 9]
  expect mix([100, 10], [0, 60]) == [20, 30]
  expect mix([100, 50], [7, 0]) == [100, 30]
  expect mix([100, 0], [7, 5]) == [7, 2]
  expect mix([100, 0], [0, 0]) == [60, 0]
}

test "a fade rounds a half up" {
  expect mix([1, 2], [0, 3]) == [1, 2] and mix([0, 2], [1, 3]) == [1, 2]
}

test "a fade can have the largest square and the largest products" {
  bounds = Rect.of_size(2001, 2001)
  area = Rect { left: 1000, top: 1000, right: 1001, bottom: 1001 }
  var tile = Picture.of_rows(area, [[[65535]], [[65535]]])
  job = job_for(bounds, Rect { ..bounds, left: 1 }, 1000)
  fade(edit tile, Picture.of_rows(area, [[[0]], [[65535]]]), job)
  expect tile == Picture.of_rows(area, [[[65469]], [[65535]]])  // That's 1999/2001 of the effect.
}

test "a cancel doesn't wait for a fade, however few rows it mixes or counts" {
  (top, bottom, radius) = each((1, 2, 99), (0, 40, 1))
  (bounds, area) = (Rect.of_size(2, 40), Rect { left: 0, top, right: 2, bottom })
  original = noise(2, 40, 255).picture(area)
  _ = tasks.within(1s, () => {
    _ = tasks.sleep(2s)
    var tile = copy original
    expect fade(edit tile, original, job_for(bounds, area, radius)) fails cancel.Canceled {}
  })
}
