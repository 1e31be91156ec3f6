// A rectangle of whole pixels, as one patch for each channel.
import ./geometry { Rect }
import ./patch { Patch }
import ./selection { Selection }

pub type ChannelCount = Int where 1 <= it <= 4

pub type Picture { pub readonly area: Rect, pub readonly channels: List<Patch> }
  claim 1 <= @channels.size <= 4
  claim every patch in @channels { patch.area == @area }

pub fn Picture.new(area: Rect, take channels: List<Patch>) -> Picture {
  require 1 <= channels.size <= 4, channels.all(patch => patch.area == area)
  claim result.area == area and result.channels == old channels

  Picture { area, channels }
}

// Takes each channel's rows.
pub fn Picture.of_rows(area: Rect, take planes: List<List<List<u16>>>) -> Picture {
  claim result.area == area and result.channels.size == old planes.size
  claim every channel, patch in result.channels { patch.rows == (old planes)[channel] }

  var channels = List<Patch>()
  channels.reserve(planes.size)
  for rows in take planes { channels.push(Patch(area, rows)) }
  Picture(area, channels)
}

// Returns the channel that holds alpha, if there is one. It follows gray, or red, green and blue.
pub fn Picture.alpha(self) -> Size? {
  if @channels.size is 2 | 4 { @channels.size - 1 } else { none }
}

// Returns the channel that weights this one in a mean.
pub fn Picture.weight_of(self, channel: Size) -> Size? {
  if @alpha() == channel { none } else { @alpha() }
}

// One channel of the pixel at a position on the canvas, for claims. It's 0 if there isn't one.
pub spec fn Picture.sample(self, channel: Int, x: Int, y: Int) -> Int {
  if 0 <= channel < @channels.size { @channels[channel].pixel(x, y) } else { 0 }
}

pub spec fn Picture.is_part_of(self, image: Picture) -> Bool {
  @channels.size == image.channels.size
    and every channel, patch in @channels { patch.is_part_of(image.channels[channel]) }
}

pub fn Picture.at(self, channel: Size, x: Int, y: Int) -> u16 { @channels[channel].at(x, y) }

pub fn Picture.set(edit self, channel: Size, x: Int, y: Int, value: u16) {
  claim @area == old @area and @channels.size == old @channels.size
  claim every other: Int, i: Int, j: Int {
    @sample(other, i, j)
      == if other == channel and i == x and j == y { value } else { (old self).sample(other, i, j) }
  }

  @channels[channel].set(x, y, value)
}

// Copies the selected pixels of `filtered`, with all of their channels.
pub fn Picture.paint(edit self, filtered: Picture, selection: Selection) {
  require @area == filtered.area, @channels.size == filtered.channels.size
  claim @area == filtered.area and @channels.size == filtered.channels.size
  claim every channel: Int, x: Int, y: Int {
    if succeeds {
      @sample(channel, x, y)
        == if selection.selects(x, y) {
          filtered.sample(channel, x, y)
        } else {
          (old self).sample(channel, x, y)
        }
    }
  }

  for channel, patch in filtered.channels { selection.paint(edit @channels[channel], patch) }
}
