// Fades a job's effect toward the selection's edge, by how much of each pixel's square is selected.
import ./cancel
import ./geometry { Rect }
import ./job { Job }
import ./picture { Picture }
import ./selection { Selection, Sweep }

// Mixes the original pixels back into a tile of the last stage. It mixes unselected ones too, and
// it's for the caller to leave those out.
pub fn fade(edit tile: Picture, original: Picture, job: Job) {
  require tile.area == original.area, tile.channels.size == original.channels.size

  (area, radius) = (original.area, job.feather)
  window = area.with_border(radius, job.grid.bounds())
  if radius == 0 { return }

  var band = Band(window)
  for y in area.top..area.bottom {
    cancel.check_at_row(y)
    band.slide(job.selection, max(y - radius, window.top), min(y + radius + 1, window.bottom))
    fade_row(edit tile, original, band.columns, window, radius, y)
  }
}

// `columns` counts the selected pixels of the window's columns, in the rows that this one reaches.
fn fade_row(
  edit tile: Picture,
  original: Picture,
  columns: [i16],
  window: Rect,
  radius: Int,
  y: Int,
) {
  height = min(y + radius + 1, window.bottom) - max(y - radius, window.top)
  var selected = 0, left = window.left, right = window.left
  for x in original.area.left..original.area.right {
    while right <= x + radius and right < window.right {
      selected += columns[right - window.left]
      right += 1
    }

    while left < x - radius {
      selected -= columns[left - window.left]
      left += 1
    }

    unselected = (right - left) * height - selected
    if unselected > 0 { fade_pixel(edit tile, original, x, y, selected, unselected) }
  }
}

// How many times a mean counts a pixel's filtered value, and how many its original one.
data Weights { filtered: Int, original: Int }

fn Weights.total(self) -> Int { @filtered + @original }

fn Weights.mean(self, filtered: u16, original: u16) -> u16 {
  u16((@filtered * filtered + @original * original + @total() / 2) / @total())
}

fn fade_pixel(
  edit tile: Picture,
  original: Picture,
  x: Int,
  y: Int,
  selected: Int,
  unselected: Int,
) {
  plain = Weights { filtered: max(selected - unselected, 0), original: 2 * unselected }
  var for_color = plain
  if tile.alpha() is some(alpha) {
    // With a plain mean, a color that was hidden would show wherever a blur has spread alpha.
    weighted = Weights {
      filtered: plain.filtered * tile.at(alpha, x, y),
      original: plain.original * original.at(alpha, x, y),
    }

    if weighted.total() > 0 { for_color = weighted }
  }

  for channel in 0..original.channels.size {
    weights = if original.alpha() == channel { plain } else { for_color }
    tile.set(channel, x, y, weights.mean(tile.at(channel, x, y), original.at(channel, x, y)))
  }
}

// How many pixels are selected in each of a window's columns, in the rows between two sweeps.
type Band { top: Sweep, bottom: Sweep, columns: List<i16> }

fn Band.new(window: Rect) -> Band {
  Band { top: Sweep(window), bottom: Sweep(window), columns: List.filled(window.width(), i16(0)) }
}

// Moves the band down the window.
fn Band.slide(edit self, selection: Selection, top: Int, bottom: Int) {
  while @bottom.y < bottom {
    cancel.check_at_row(@bottom.y)
    @bottom.count_row(selection, edit @columns, 1)
  }

  while @top.y < top { @top.count_row(selection, edit @columns, -1) }
}
