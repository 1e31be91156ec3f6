// The canvas on disk. It's never written in place: a change is made in a draft, and one rename puts
// that in the canvas's place.
//
// A path can come to lead somewhere else. So a run holds the canvas's folder and its work folder
// open, and changes files only in those.
import cli
import file_details
import io
import system { FileTime }
import unix { Metadata }
import xxh
import ./cancel
import ./netpbm { Layout }
import ./writes { has_written, writes_agree_with, writes_turn }

const chunk_size = 256 * 1024
const draft_name = "draft"

pub table Refusal | message: LogLine {
  not_a_file      | "the canvas has to be a regular file, and not a link"
  not_a_folder    | "the canvas's .tilejob has to be a folder, and not a link"
  changed         | "another program changed the canvas while this one was running"
  moved           | "the canvas's folder or its .tilejob was moved or replaced during this run"
}

pub Refusal is Shown {
  fn text(self) -> LogLine { @message }
}

// What can be seen of a file without reading it. `changed` also moves with its access list and its
// other attributes, but only once in each tick of the disk's clock.
data Stamp {
  identity: (Int, Int),
  size: Int,
  modified: FileTime,
  changed: FileTime,
  access: (Int, Int, Int),
}

fn stamp_of(file: Metadata) -> Stamp {
  Stamp {
    identity: (file.device, file.inode),
    size: file.size,
    modified: file.modified,
    changed: file.changed,
    access: (file.mode, file.user, file.group),
  }
}

// Where a canvas was when it was opened. `name` is its name in `folder`.
data Place { folder: io.Folder, name: Text, folder_path: Path, work_path: Path, real_path: Text? }

// An open canvas, which no other run of this program changes meanwhile. `checksum` is of its whole
// file, as it was opened.
pub type Canvas {
  pub readonly file: io.File,
  pub readonly layout: Layout,
  pub readonly checksum: u64,
  pub readonly work_folder: io.Folder,
  place: Place,
  opened_as: Stamp,
  lock: io.Lock,
}

// A path may work and yet have none, as when this user can't search a folder far above it.
fn real_path_of(path: Path) -> Text? {
  io.real_path(path) catch _ { none }
}

// A rename would replace a link itself, or a file that this user may not write, so both are
// refused.
fn check_replaceable(path: Path) {
  claim never uses files except [files.read, io.open_to_write]
  claim before io.open_to_write(_, create, _) { not create }

  if io.stat_no_follow(path) is some(stat) and stat.kind is not :file { fail Refusal.not_a_file }
  _ = netpbm.read_layout(io.open_to_write(path, create: false))
}

fn Place.new(named: cli.File) -> Place {
  folder_path: Path = "{named.setting().parent_folder()}"
  name = named.path().name() else fail Refusal.not_a_file
  Place {
    folder: io.Folder.open_to_edit(folder_path),
    name: system.decode_file_name(name.bytes),
    folder_path,
    work_path: "{named.path()}.tilejob",  // A draft has to be on the canvas's disk.
    real_path: real_path_of(folder_path),
  }
}

// A link is refused, since a run would delete and add files wherever it led.
fn Place.open_work_folder(self) -> io.Folder {
  if io.stat_no_follow(@work_path) is some(stat) and stat.kind is not :folder {
    fail Refusal.not_a_folder
  }

  io.make_folders(@work_path)
  io.Folder.open_to_edit(@work_path)
}

fn leads_to(path: Path, folder: io.Folder, follow: Bool) -> Bool {
  held = file_details.metadata_of(folder)
  file_details.metadata(path, follow) is some(found) and found.is_same_file(held)
}

// Fails if either folder has been moved, replaced or relinked. It takes the real path to notice the
// move of a folder that this run was started in.
fn Place.check(self, work_folder: io.Folder) {
  if real_path_of(@folder_path) != @real_path
      or not leads_to(@folder_path, @folder, follow: true)
      or not leads_to(@work_path, work_folder, follow: false) {
    fail Refusal.moved
  }
}

pub fn checksum(file: io.File) -> u64 {
  var hash = xxh.Xxh64.new()
  file.read_with(chunk => {
    cancel.check()
    hash.add(chunk)
  })

  hash.digest()
}

// True if this sum has been worked out for the file.
pub spec fn is_checksum(name: Str, sum: u64) -> Bool {
  any checksum(file) returned found { file.name == name and found == sum }
}

// Waits until any other run has finished with the canvas.
pub fn open(named: cli.File) -> Canvas {
  claim if succeeds { is_checksum(result.file.name, result.checksum) }

  check_replaceable(named.path())
  place = Place(named)
  work_folder = place.open_work_folder()
  lock = work_folder.lock()

  file = io.open(named.path())
  place.check(work_folder)  // Otherwise these could be another canvas's records.
  opened_as = stamp_of(file_details.metadata_of(file))
  sum = checksum(file)  // This comes first, so that it vouches for every other read.
  layout = netpbm.read_layout(file)
  Canvas { file, layout, checksum: sum, work_folder, place, opened_as, lock }
}

pub fn Canvas.check_in_place(self) { @place.check(@work_folder) }

// Fails if another program has changed the canvas since it was opened, or moved its folders. It
// reads the whole file, since a write through a mapping may leave the size and the times alone.
pub fn Canvas.check_unchanged(self) {
  claim if succeeds { is_checksum(@file.name, @checksum) }

  if checksum(@file) != @checksum { fail Refusal.changed }

  @check_in_place()
  now = file_details.metadata_in(@place.folder, @place.name) else fail Refusal.changed
  if stamp_of(now) != @opened_as { fail Refusal.changed }
}

// True if two files have the same `size` bytes at these positions.
pub spec fn have_same_bytes(
  first: [u8],
  first_at: Int,
  second: [u8],
  second_at: Int,
  size: Int,
) -> Bool {
  0 <= first_at <= first.size - size
    and 0 <= second_at <= second.size - size
    and every at in second_at..second_at + size { second[at] == first[at - second_at + first_at] }
}

// Copies `size` bytes from one file to another.
pub fn copy_bytes(from: io.File, from_at: Int, to: io.File, to_at: Int, size: Int) {
  claim every at in to_at..to_at + size {
    if succeeds { has_written(at, at + 1) }
  }

  claim every source: List<u8>, target: List<u8> {
    if succeeds
        and io.holds(from.name, source)
        and have_same_bytes(source, from_at, target, to_at, size) {
      writes_agree_with(to.name, target)
    }
  }

  var buffer = List.filled(min(size, chunk_size), u8(0))
  for done in 0..size by chunk_size {
    cancel.check()
    edit chunk = buffer[..min(size - done, chunk_size)]
    if from.read_at(from_at + done, edit chunk) < chunk.size { fail from.error(:changed) }
    to.write_at(to_at + done, chunk)
  }
}

// Makes an empty file in the work folder, with the canvas's permissions.
pub fn Canvas.new_work_file(self, name: Str) -> io.File {
  @work_folder.create_new(name, replacing: @place.name, replacing_in: @place.folder)
}

// Returns a copy of the canvas, with the same permissions.
pub fn Canvas.new_draft(self) -> io.File {
  claim every contents: List<u8> {
    if succeeds and io.holds(@file.name, contents) and contents.size == @opened_as.size {
      writes_turn(result.name, [], contents)
    }
  }

  @discard_draft()  // A run that was killed may have left one.
  draft = @new_work_file(draft_name)
  copy_bytes(@file, 0, draft, 0, @opened_as.size)
  draft
}

pub fn Canvas.discard_draft(self) { @work_folder.remove(draft_name, durable: false) }

// Puts the draft in the canvas's place. The rename comes last and doesn't sync, so that a failure
// always means that the canvas is unchanged. Call `make_durable` next.
pub fn Canvas.replace(self, take draft: io.File) {
  claim before io.Folder.rename(_, _, _, _, _) { is_checksum(@file.name, @checksum) }

  draft.sync()
  draft.close()
  cancel.check()
  @check_unchanged()
  @work_folder.rename(draft_name, @place.name, durable: false, into: @place.folder)
}

// Some folders can't be synced, such as one that this user may not list.
pub fn Canvas.make_durable(self) {
  @place.folder.sync() catch io.Error { reason: :unsupported, .. } {}
}
