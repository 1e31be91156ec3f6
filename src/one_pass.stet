// What it means to filter a whole image in one pass. This is only for claims, and is never run.
import ./filters { Filter, Shading }
import ./geometry { Rect, is_in }
import ./picture { Picture }

pub spec fn is_alpha(depth: Int, channel: Int) -> Bool {
  (depth == 2 and channel == 1) or (depth == 4 and channel == 3)
}

// True of a color channel that has an alpha channel after it.
pub spec fn is_weighted(depth: Int, channel: Int) -> Bool {
  (depth == 2 or depth == 4) and channel != depth - 1
}

// What a pixel adds to a channel's sums: its color times its alpha, or else just its value.
pub spec fn term(image: Picture, channel: Int, x: Int, y: Int) -> Int {
  (depth, value) = (image.channels.size, image.sample(channel, x, y))
  if is_weighted(depth, channel) { value * image.sample(depth - 1, x, y) } else { value }
}

pub spec fn column_sum(image: Picture, channel: Int, x: Int, top: Int, bottom: Int) -> Int {
  decreases bottom - top

  if bottom <= top {
    0
  } else {
    column_sum(image, channel, x, top, bottom - 1) + term(image, channel, x, bottom - 1)
  }
}

pub spec fn area_sum(
  image: Picture,
  channel: Int,
  left: Int,
  right: Int,
  top: Int,
  bottom: Int,
) -> Int {
  decreases right - left

  if right <= left { return 0 }
  area_sum(image, channel, left, right - 1, top, bottom)
    + column_sum(image, channel, right - 1, top, bottom)
}

// The mean of the image's pixels that are at most `radius` away on both axes. A half rounds up.
// Colors are weighted by any alpha, and a pixel keeps its own if the whole square is clear.
pub spec fn mean(image: Picture, channel: Int, radius: Int, x: Int, y: Int) -> Int {
  (left, right) = (max(x - radius, image.area.left), min(x + radius + 1, image.area.right))
  (top, bottom) = (max(y - radius, image.area.top), min(y + radius + 1, image.area.bottom))
  weight = if is_weighted(image.channels.size, channel) {
    area_sum(image, image.channels.size - 1, left, right, top, bottom)
  } else {
    (right - left) * (bottom - top)
  }

  if weight == 0 { return image.sample(channel, x, y) }
  (area_sum(image, channel, left, right, top, bottom) + weight / 2) / weight
}

// True if a pixel is at least as bright as a threshold's level.
pub spec fn reaches(image: Picture, level: Int, x: Int, y: Int) -> Bool {
  if image.channels.size < 3 { return image.sample(0, x, y) >= level }
  299 * image.sample(0, x, y) + 587 * image.sample(1, x, y) + 114 * image.sample(2, x, y)
    >= 1000 * level
}

pub spec fn filtered(
  image: Picture,
  filter: Filter,
  shading: Shading,
  channel: Int,
  x: Int,
  y: Int,
) -> Int {
  pixel = image.sample(channel, x, y)
  if is_alpha(image.channels.size, channel) and (shading.locks_alpha or filter is not :blur(_)) {
    return pixel
  }

  value = match filter {
    :blur(radius) => mean(image, channel, radius, x, y)
    :sharpen(radius, strength) =>
      pixel + (pixel - mean(image, channel, radius, x, y)) * strength / 100
    :threshold(level) => if reaches(image, level, x, y) { shading.white } else { 0 }
    :invert => shading.white - pixel
  }

  min(max(value, 0), shading.white)
}

// True if `after` is all of `before`, filtered in one pass.
pub spec fn is_filtered(after: Picture, before: Picture, filter: Filter, shading: Shading) -> Bool {
  every channel: Int, x: Int, y: Int {
    if 0 <= channel < before.channels.size and is_in(before.area, x, y) {
      after.sample(channel, x, y) == filtered(before, filter, shading, channel, x, y)
    }
  }
}

// True if each image after the first is the one before it, with the stack's next filter applied.
pub spec fn are_stages(
  images: [Picture],
  bounds: Rect,
  depth: Int,
  stack: [Filter],
  shading: Shading,
) -> Bool {
  images.size == stack.size + 1
    and (every image in images { image.area == bounds and image.channels.size == depth })
    and every k in 0..stack.size { is_filtered(images[k + 1], images[k], stack[k], shading) }
}

pub proof fn without_left(
  image: Picture,
  channel: Int,
  left: Int,
  right: Int,
  top: Int,
  bottom: Int,
) {
  require left < right
  decreases right - left
  claim area_sum(image, channel, left + 1, right, top, bottom)
    == area_sum(image, channel, left, right, top, bottom)
      - column_sum(image, channel, left, top, bottom)

  if left + 1 < right { without_left(image, channel, left, right - 1, top, bottom) }
}

proof fn same_area_sum(
  window: Picture,
  image: Picture,
  channel: Int,
  left: Int,
  right: Int,
  top: Int,
  bottom: Int,
) {
  require window.is_part_of(image), window.area.left <= left, right <= window.area.right
  require window.area.top <= top, bottom <= window.area.bottom
  decreases right - left
  claim area_sum(window, channel, left, right, top, bottom)
    == area_sum(image, channel, left, right, top, bottom)

  if left < right {
    same_area_sum(window, image, channel, left, right - 1, top, bottom)
  }
}

// True if `window` is `area` with a border of this radius, as far as the image reaches.
pub spec fn is_window(window: Rect, area: Rect, radius: Int, image: Rect) -> Bool {
  window.left == max(area.left - radius, image.left)
    and window.top == max(area.top - radius, image.top)
    and window.right == min(area.right + radius, image.right)
    and window.bottom == min(area.bottom + radius, image.bottom)
}

// An area and its filter's border are all that it takes to get the whole image's pixels.
pub proof fn border_is_enough(
  window: Picture,
  image: Picture,
  area: Rect,
  filter: Filter,
  shading: Shading,
  channel: Int,
  x: Int,
  y: Int,
) {
  require window.is_part_of(image), is_window(window.area, area, filter.border(), image.area)
  require is_in(area, x, y), is_in(image.area, x, y)
  claim filtered(window, filter, shading, channel, x, y)
    == filtered(image, filter, shading, channel, x, y)

  radius = filter.border()
  (left, right) = (max(x - radius, image.area.left), min(x + radius + 1, image.area.right))
  (top, bottom) = (max(y - radius, image.area.top), min(y + radius + 1, image.area.bottom))
  same_area_sum(window, image, channel, left, right, top, bottom)
  same_area_sum(window, image, image.channels.size - 1, left, right, top, bottom)
}
