// What it means to filter a whole image in one pass. This is only for claims, and is never run.
import ./filters { Filter }
import ./patch { Patch }

pub spec fn column_sum(image: Patch, x: Int, top: Int, bottom: Int) -> Int {
  decreases bottom - top

  if bottom <= top {
    0
  } else {
    column_sum(image, x, top, bottom - 1) + image.pixel(x, bottom - 1)
  }
}

pub spec fn area_sum(image: Patch, left: Int, right: Int, top: Int, bottom: Int) -> Int {
  decreases right - left

  if right <= left { return 0 }
  area_sum(image, left, right - 1, top, bottom) + column_sum(image, right - 1, top, bottom)
}

// The mean of the image's pixels that are at most `radius` away on both axes. A half rounds up.
pub spec fn mean(image: Patch, radius: Int, x: Int, y: Int) -> Int {
  (left, right) = (max(x - radius, image.area.left), min(x + radius + 1, image.area.right))
  (top, bottom) = (max(y - radius, image.area.top), min(y + radius + 1, image.area.bottom))
  count = (right - left) * (bottom - top)
  if count <= 0 {
    0
  } else {
    (area_sum(image, left, right, top, bottom) + count / 2) / count
  }
}

pub spec fn filtered(image: Patch, filter: Filter, white: Int, x: Int, y: Int) -> Int {
  pixel = image.pixel(x, y)
  value = match filter {
    :blur(radius) => mean(image, radius, x, y)
    :sharpen(radius, strength) => pixel + (pixel - mean(image, radius, x, y)) * strength / 100
    :threshold(level) => if pixel >= level { white } else { 0 }
    :invert => white - pixel
  }

  min(max(value, 0), white)
}

pub proof fn without_top(image: Patch, x: Int, top: Int, bottom: Int) {
  require top < bottom
  decreases bottom - top
  claim column_sum(image, x, top + 1, bottom)
    == column_sum(image, x, top, bottom) - image.pixel(x, top)

  if top + 1 < bottom { without_top(image, x, top, bottom - 1) }
}

pub proof fn without_left(image: Patch, left: Int, right: Int, top: Int, bottom: Int) {
  require left < right
  decreases right - left
  claim area_sum(image, left + 1, right, top, bottom)
    == area_sum(image, left, right, top, bottom) - column_sum(image, left, top, bottom)

  if left + 1 < right { without_left(image, left, right - 1, top, bottom) }
}
