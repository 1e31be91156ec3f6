import sim
import tasks
import ./model { AnyFilter, AnyImage, Image, noise }

fn filter_whole(text: Str, take rows: List<List<u16>>, white: u16 = 255) -> List<List<u16>> {
  filter = Filter.read(text) else panic("not a filter")
  bounds = Rect.of_size(rows[0].size, rows.size)
  filter.apply(Picture.of_rows(bounds, [rows]), bounds, Shading { white }).channels[0].rows
}

test "a blur averages the pixels that exist, and rounds a half up" {
  expect filter_whole("blur:1", [[0, 1, 90, 0]]) == [[1, 30, 30, 45]]
  expect filter_whole("blur:1", [[0, 0, 0], [0, 36, 0], [0, 0, 0]])
    == [[9, 6, 9], [6, 4, 6], [9, 6, 9]]
  expect filter_whole("blur:1000000000", [[65535, 65535]], white: 65535) == [[65535, 65535]]
}

test "sharpening pushes an edge apart, as far as black and white" {
  expect filter_whole("sharpen:1", [[100, 100, 130, 130]]) == [[100, 90, 140, 130]]
  expect filter_whole("sharpen:1:55", [[100, 100, 130, 130]]) == [[100, 95, 135, 130]]
  expect filter_whole("sharpen:1:1000000000", [[100, 130]], white: 200) == [[0, 200]]
}

test "threshold and invert use the canvas's own white" {
  expect filter_whole("threshold:5", [[4, 5, 6]], white: 9) == [[0, 9, 9]]
  expect filter_whole("invert", [[0, 2, 9]], white: 9) == [[9, 7, 0]]
}

// Takes a row of gray and alpha, in pairs.
fn expect_layer(filter: Filter, before: List<u16>, after: List<u16>, white: u16 = 255) {
  bounds = Rect.of_size(before.size / 2, 1)
  layer = Image { rows: [before], white, kind: :gray_alpha }
  expect filter.apply(layer.picture(bounds), bounds, Shading { white })
    == Image { ..layer, rows: [after] }.picture(bounds)
}

test "a white stroke on a clear layer gets no halo, and a clear square keeps its color" {
  expect_layer(:blur(1), [255, 255, 0, 0, 7, 0], [255, 128, 255, 85, 7, 0])
  expect_layer(:sharpen(1, 100), [200, 255, 0, 0, 7, 0], [200, 255, 0, 0, 7, 0])
}

test "a weighted mean rounds a half up, and can have the largest products" {
  expect_layer(:blur(1), [0, 3, 2, 1], [1, 2, 1, 2])
  expect_layer(:blur(1), [0, 4, 2, 1], [0, 3, 0, 3])
  expect_layer(:blur(9), List.filled(8, 65535), List.filled(8, 65535), white: 65535)
}

test "threshold and invert change clear pixels too, and no alpha" {
  expect_layer(:threshold(9), [8, 200, 9, 0], [0, 200, 255, 0])
  expect_layer(:invert, [8, 200, 9, 0], [247, 200, 246, 0])
}

test "a cancel doesn't wait for the tile, however few rows it makes or sums" {
  (filter, top, bottom) = each((Filter.blur(99), 1, 2), (Filter.invert, 0, 40))
  window = noise(2, 40, 255, kind: :rgb_alpha).picture(Rect.of_size(2, 40))
  area = Rect { left: 0, top, right: 2, bottom }
  _ = tasks.within(1s, () => {
    _ = tasks.sleep(2s)
    expect filter.apply(window, area, Shading { white: 255 }) fails cancel.Canceled {}
  })
}

test "a filter reads back from its text" (filter: Filter) {
  expect Filter.read(filter.text()) == filter
}

test "a misspelled filter is refused" {
  text = each("", "blur", "blur:-1", "blur:1:2", "blur:1000000001", "threshold:65536", "invert:1")
  expect Filter.read(text) is none
}

test "an area and its border give the pixels that the whole image does" (
  sample: AnyImage,
  any_filter: AnyFilter,
  locks_alpha: Bool,
) {
  (image, filter) = (sample.image(), any_filter.filter())
  bounds = Rect.of_size(sample.width, sample.height)
  (left, top) = (Sim.below(sample.width), Sim.below(sample.height))
  right = left + 1 + Sim.below(sample.width - left)
  area = Rect { left, top, right, bottom: top + 1 + Sim.below(sample.height - top) }

  needed = area.with_border(filter.border(), bounds)
  expect filter.apply(image.picture(needed), area, Shading { white: image.white, locks_alpha })
    == image.filtered([filter], locks_alpha).picture(area)
}
