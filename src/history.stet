// The changes that can be undone, as the files undo-1, undo-2 and so on in a canvas's work folder.
//
// A record is saved before its change is made, and removed after it's undone. So a crash can leave
// one too many, but never one too few, and the canvas's checksum shows which it was.
import bytes { Bytes }
import io
import ./canvas { Canvas, checksum, copy_bytes, have_same_bytes, is_checksum }
import ./geometry { Rect, is_in, max_length }
import ./netpbm { Layout }
import ./writes { has_written, writes_agree_with, writes_turn }

// A record's file has this in its first `head_size` bytes, and then the area's old pixels.
// `before` and `after` are checksums of the whole canvas file.
data Head { area: Rect, before: u64, after: u64 }

Head is Bytes { is_saved = true }

const head_size = 256
const unfinished_name = "unfinished-undo"

data Record { number: Int, head: Head }

pub type Problem = nothing_to_undo | edited_elsewhere | damaged(name: Text)

pub Problem is Shown {
  fn text(self) -> LogLine {
    match self {
      :nothing_to_undo => "there's nothing to undo"
      :edited_elsewhere => "another program has edited the canvas, and undoing would lose that edit"
      :damaged(name) => "{name}: this undo record is damaged"
    }
  }
}

fn record_name(number: Int) -> Text { "undo-{number}" }

// The head's first byte is the size of its encoding.
fn Head.padded(self) -> List<u8> {
  claim result.size == head_size

  // An area is saved as its text, which reads back if it fits on a canvas.
  tested claim if Rect.of_size(max_length, max_length).covers(@area) { head_in(result) == self }

  encoded = bytes.encode(self)
  var head = concat([[u8(encoded.size)], encoded])
  head.grow_to(head_size, 0)
  head
}

fn head_in(padded: [u8]) -> Head? { bytes.try_decode<Head>(padded[1..1 + Int(padded[0])]) }

fn read_head(file: io.File) -> Head? { head_in(try file.read_exact(0, head_size)) }

fn newest_number(opened: Canvas) -> Int? {
  opened.work_folder.list_names().filter_map(name => name.strip_prefix("undo-")?.to_int()).max()
}

fn newest_record(opened: Canvas) -> Record? {
  number = try newest_number(opened)
  file = opened.work_folder.open(record_name(number))
  Record { number, head: read_head(file) else fail Problem.damaged(file.name) }
}

// True if a crash left the record behind: its change was never made, or has been undone.
fn Record.is_left_over(self, canvas_checksum: u64) -> Bool {
  canvas_checksum == @head.before and canvas_checksum != @head.after
}

fn remove_left_over(opened: Canvas, record: Record) {
  opened.check_in_place()  // Records that have been moved may be another canvas's by now.

  // Otherwise a power cut could bring back the change without its record.
  opened.make_durable()
  remove(opened, record.number)
}

// Returns the record of the canvas's latest change, once any that were left over have been removed.
fn latest_change(opened: Canvas) -> Record? {
  loop {
    record = try newest_record(opened)
    if not record.is_left_over(opened.checksum) { return record }
    remove_left_over(opened, record)
  }
}

// Returns the number for a new record. A job needs nothing from the old ones, so one that can't be
// read, for whatever reason, is left for undo to report.
fn next_number(opened: Canvas) -> Int {
  newest = newest_record(opened) catch _ { none }
  if newest is some(record) and record.is_left_over(opened.checksum) {
    remove_left_over(opened, record)
  }

  1 + (newest_number(opened) else 0)
}

// True if a record's file has, after its head, each row of an area of `original`.
spec fn is_record_of(record: [u8], original: [u8], layout: Layout, area: Rect) -> Bool {
  size = (area.right - area.left) * layout.pixel_size()
  record.size == head_size + (area.bottom - area.top) * size and every y in area.top..area.bottom {
    have_same_bytes(
      original,
      layout.position(area.left, y),
      record,
      head_size + (y - area.top) * size,
      size,
    )
  }
}

// True if two files differ only in the bytes of an area's pixels.
pub spec fn differ_only_in(original: [u8], changed: [u8], layout: Layout, area: Rect) -> Bool {
  changed.size == original.size and every at in 0..original.size {
    changed[at] == original[at]
      or any x: Int, y: Int { is_in(area, x, y) and layout.is_byte_of(at, x, y) }
  }
}

fn write_record(opened: Canvas, head: Head, file: io.File) {
  // It fills an empty file with the head and the canvas's old pixels.
  claim every original: List<u8>, record: List<u8> {
    if succeeds
        and io.holds(opened.file.name, original)
        and is_record_of(record, original, opened.layout, head.area)
        and appears_at(record, head.padded(), 0) {
      writes_turn(file.name, [], record)
    }
  }

  (layout, area) = (opened.layout, head.area)
  size = area.width() * layout.pixel_size()
  file.write_at(0, head.padded())
  for y in area.top..area.bottom {
    invariant every at in 0..head_size + (y - area.top) * size { has_written(at, at + 1) }
    invariant every original: List<u8>, record: List<u8> {
      if io.holds(opened.file.name, original)
          and is_record_of(record, original, layout, area)
          and appears_at(record, head.padded(), 0) {
        writes_agree_with(file.name, record)
      }
    }

    copy_bytes(
      opened.file,
      layout.offset(area.left, y),
      file,
      head_size + (y - area.top) * size,
      size,
    )
  }
}

fn restore_area(file: io.File, layout: Layout, area: Rect, draft: io.File) {
  // It turns a copy of the changed canvas back into the file that the record was made from.
  claim every original: List<u8>, changed: List<u8>, record: List<u8> {
    if succeeds
        and io.holds(file.name, record)
        and is_record_of(record, original, layout, area)
        and differ_only_in(original, changed, layout, area) {
      writes_turn(draft.name, changed, original)
    }
  }

  size = area.width() * layout.pixel_size()
  for y in area.top..area.bottom {
    invariant every row in area.top..y {
      every at in layout.position(area.left, row)..layout.position(area.right, row) {
        has_written(at, at + 1)
      }
    }

    invariant every original: List<u8>, record: List<u8> {
      if io.holds(file.name, record) and is_record_of(record, original, layout, area) {
        writes_agree_with(draft.name, original)
      }
    }

    copy_bytes(file, head_size + (y - area.top) * size, draft, layout.offset(area.left, y), size)
  }
}

// Saves what it takes to get from the draft back to the canvas, given that they differ only in
// `area`. Returns the record's number.
pub fn add(opened: Canvas, draft: io.File, area: Rect) -> Int {
  claim if succeeds { io.Folder.rename_new returned _ }

  // A record gets its name only once it's whole and on the disk.
  claim before io.Folder.rename_new(_, _, _, _, _) {
    any write_record(source, head, _) returned _ {
      source.file.name == opened.file.name
        and source.layout == opened.layout
        and head.area == area
        and head.before == opened.checksum
        and is_checksum(draft.name, head.after)
    }
  }

  claim before io.Folder.rename_new(_, _, _, _, _) {
    after write_record(_, _, record) returned _ {
      any io.File.sync(synced) returned _ { synced.name == record.name }
    }
  }

  // The only record that it removes is one whose head it has read, and which a crash left behind.
  claim before remove(_, removed) {
    any newest_record(_) returned some(record) {
      record.number == removed and record.is_left_over(opened.checksum)
    }
  }

  head = Head { area, before: opened.checksum, after: checksum(draft) }
  number = next_number(opened)

  discard_unfinished(opened)
  file = opened.new_work_file(unfinished_name)  // It's as private as the canvas.
  write_record(opened, head, file)
  file.sync()
  file.close()
  opened.work_folder.rename_new(unfinished_name, record_name(number))
  number
}

// Returns a draft of the canvas as it was before its latest change, and that record's number.
pub fn draft_before_latest(opened: Canvas) -> (io.File, Int) {
  // The canvas is the one that the change left, and the draft is the one that it found, as far as
  // checksums can tell.
  claim if succeeds {
    any latest_change(_) returned some(record) {
      record.number == result.1
        and record.head.after == opened.checksum
        and is_checksum(result.0.name, record.head.before)
    }
  }

  claim if succeeds { restore_area returned _ }

  // The record's own area is restored, over a new copy of the canvas.
  claim before restore_area(_, layout, area, draft) {
    layout == opened.layout
      and (any latest_change(_) returned some(record) { record.head.area == area })
      and any Canvas.new_draft(_) returned made { made.name == draft.name }
  }

  record = latest_change(opened) else fail Problem.nothing_to_undo
  if opened.checksum != record.head.after { fail Problem.edited_elsewhere }

  file = opened.work_folder.open(record_name(record.number))
  area = record.head.area
  if not opened.layout.bounds().covers(area)
      or file.size() != head_size + area.size() * opened.layout.pixel_size() {
    fail Problem.damaged(file.name)
  }

  draft = opened.new_draft()
  restore_area(file, opened.layout, area, draft)
  if checksum(draft) != record.head.before {
    opened.check_unchanged()  // Then it wouldn't be the record's fault.
    fail Problem.damaged(file.name)
  }

  (draft, record.number)
}

pub fn remove(opened: Canvas, number: Int) { opened.work_folder.remove(record_name(number)) }

pub fn discard_unfinished(opened: Canvas) {
  opened.work_folder.remove(unfinished_name, durable: false)
}
