// Fades a job's effect toward the selection's edge, by how much of each pixel's square is selected.
import ./cancel
import ./geometry { Rect, is_in }
import ./job { Job }
import ./one_pass { is_window }
import ./picture { Picture }
import ./selection { Selection, Sweep }
import ./soft_edge { area_count, column_count, faded, mixed, sample_of }

spec fn has_same_shape(first: Picture, second: Picture) -> Bool {
  first.area == second.area and first.channels.size == second.channels.size
}

// Mixes the original pixels back into a tile of the last stage. It mixes unselected ones too, and
// it's for the caller to leave those out.
pub fn fade(edit tile: Picture, original: Picture, job: Job) {
  require tile.area == original.area, tile.channels.size == original.channels.size
  claim has_same_shape(tile, original)
  claim every channel: Int, x: Int, y: Int {
    if succeeds and is_in(original.area, x, y) and job.selection.selects(x, y) {
      tile.sample(channel, x, y) == faded(job, old tile, original, channel, x, y)
    }
  }

  (area, radius) = (original.area, job.feather)
  window = area.with_border(radius, job.grid.bounds())
  prove every channel: Int, x: Int, y: Int {
    if radius == 0 and job.selects(x, y) {
      faded(job, tile, original, channel, x, y) == tile.sample(channel, x, y)
    }
  } by {
    soft_edge.whole_square(job, tile, original, channel, x, y)
  }

  if radius == 0 { return }

  var band = Band(window)
  for y in area.top..area.bottom {
    invariant every channel: Int, i: Int, j: Int {
      tile.sample(channel, i, j)
        == if is_in(area, i, j) and j < y {
          faded(job, old tile, original, channel, i, j)
        } else {
          (old tile).sample(channel, i, j)
        }
    }

    cancel.check_at_row(y)
    band.slide(job.selection, max(y - radius, window.top), min(y + radius + 1, window.bottom))
    fade_row(edit tile, original, job, band, y)
  }
}

// Fades row `y`, given the band of the rows that its squares reach.
fn fade_row(edit tile: Picture, original: Picture, job: Job, band: Band, y: Int) {
  proved require has_same_shape(tile, original) and band.is_around(job, original.area, y)
  claim has_same_shape(tile, original)
  claim every channel: Int, i: Int, j: Int {
    tile.sample(channel, i, j)
      == if is_in(original.area, i, j) and j == y {
        faded(job, old tile, original, channel, i, j)
      } else {
        (old tile).sample(channel, i, j)
      }
  }

  (radius, window, columns) = (job.feather, band.top.area, band.columns[..])
  (top, bottom) = (band.top.y, band.bottom.y)
  var selected = 0, left = window.left, right = window.left
  for x in original.area.left..original.area.right {
    invariant has_same_shape(tile, original) and window.left <= left <= right <= window.right
    invariant left <= max(x - radius, window.left) and right <= x + radius
    invariant selected == area_count(job.selection, left, right, top, bottom)
    invariant every channel: Int, i: Int, j: Int {
      tile.sample(channel, i, j)
        == if original.area.left <= i < x and j == y {
          faded(job, old tile, original, channel, i, j)
        } else {
          (old tile).sample(channel, i, j)
        }
    }

    while right <= x + radius and right < window.right {
      selected += columns[right - window.left]
      right += 1
    }

    while left < x - radius {
      invariant selected == area_count(job.selection, left, right, top, bottom)

      proof soft_edge.without_left(job.selection, left, right, top, bottom)
      selected -= columns[left - window.left]
      left += 1
    }

    unselected = (right - left) * (bottom - top) - selected
    prove every channel: Int {
      faded(job, old tile, original, channel, x, y) == mixed(
        sample_of(tile, channel, x, y),
        sample_of(original, channel, x, y),
        selected,
        unselected,
      )
    }

    prove every channel: Int {
      if unselected == 0 {
        faded(job, old tile, original, channel, x, y) == tile.sample(channel, x, y)
      }
    } by {
      soft_edge.nothing_to_mix(
        sample_of(tile, channel, x, y),
        sample_of(original, channel, x, y),
        selected,
      )
    }

    if unselected > 0 { fade_pixel(edit tile, original, x, y, selected, unselected) }
  }
}

// How many times a mean counts a pixel's filtered value, and how many its original one.
data Weights { filtered: Int, original: Int }

fn Weights.total(self) -> Int { @filtered + @original }

fn Weights.mean(self, filtered: u16, original: u16) -> u16 {
  claim if @filtered + @original > 0 {
    result == soft_edge.mean(filtered, @filtered, original, @original)
  }

  u16((@filtered * filtered + @original * original + @total() / 2) / @total())
}

fn fade_pixel(
  edit tile: Picture,
  original: Picture,
  x: Int,
  y: Int,
  selected: Int,
  unselected: Int,
) {
  proved require has_same_shape(tile, original) and is_in(original.area, x, y) and unselected > 0
  claim has_same_shape(tile, original)
  claim every channel: Int, i: Int, j: Int {
    tile.sample(channel, i, j)
      == if i == x and j == y {
        mixed(
          sample_of(old tile, channel, x, y),
          sample_of(original, channel, x, y),
          selected,
          unselected,
        )
      } else {
        (old tile).sample(channel, i, j)
      }
  }

  plain = Weights { filtered: max(selected - unselected, 0), original: 2 * unselected }
  var for_color = plain
  if tile.alpha() is some(alpha) {
    // With a plain mean, a color that was hidden would show wherever a blur has spread alpha.
    weighted = Weights {
      filtered: plain.filtered * tile.at(alpha, x, y),
      original: plain.original * original.at(alpha, x, y),
    }

    if weighted.total() > 0 { for_color = weighted }
  }

  for channel in 0..original.channels.size {
    invariant has_same_shape(tile, original)
    invariant every other: Int, i: Int, j: Int {
      tile.sample(other, i, j)
        == if 0 <= other < channel and i == x and j == y {
          mixed(
            sample_of(old tile, other, x, y),
            sample_of(original, other, x, y),
            selected,
            unselected,
          )
        } else {
          (old tile).sample(other, i, j)
        }
    }

    weights = if original.alpha() == channel { plain } else { for_color }
    tile.set(channel, x, y, weights.mean(tile.at(channel, x, y), original.at(channel, x, y)))
  }
}

// How many pixels are selected in each of a window's columns, in the rows between two sweeps.
type Band { top: Sweep, bottom: Sweep, columns: List<i16> }

spec fn Band.is_of(self, selection: Selection, window: Rect) -> Bool {
  @top.area == window
    and @bottom.area == window
    and @top.is_of(selection)
    and @bottom.is_of(selection)
    and window.top <= @top.y <= @bottom.y <= window.bottom
    and @columns.size == window.right - window.left
    and every i in 0..@columns.size {
      @columns[i] == column_count(selection, window.left + i, @top.y, @bottom.y)
    }
}

// True if the band has the pixels that are reached by the squares of an area's row `y`.
spec fn Band.is_around(self, job: Job, area: Rect, y: Int) -> Bool {
  job.grid.bounds().covers(area)
    and area.top <= y < area.bottom
    and is_window(@top.area, area, job.feather, job.grid.bounds())
    and @is_of(job.selection, @top.area)
    and @top.y == max(y - job.feather, 0)
    and @bottom.y == min(y + job.feather + 1, job.grid.height)
}

fn Band.new(window: Rect) -> Band {
  Band { top: Sweep(window), bottom: Sweep(window), columns: List.filled(window.width(), i16(0)) }
}

// Moves the band down the window.
fn Band.slide(edit self, selection: Selection, top: Int, bottom: Int) {
  proved require @is_of(selection, @top.area)
  proved require @top.y <= top < bottom and @bottom.y <= bottom <= @top.area.bottom
  claim if succeeds {
    @is_of(selection, old @top.area) and @top.y == top and @bottom.y == bottom
  }

  while @bottom.y < bottom {
    cancel.check_at_row(@bottom.y)
    @bottom.count_row(selection, edit @columns, 1)
  }

  while @top.y < top {
    prove every x: Int {
      column_count(selection, x, @top.y + 1, bottom)
        == column_count(selection, x, @top.y, bottom)
          - if selection.selects(x, @top.y) { 1 } else { 0 }
    }

    @top.count_row(selection, edit @columns, -1)
  }
}
