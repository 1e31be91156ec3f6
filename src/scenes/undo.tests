// Undoing jobs, with records that are whole or damaged.
import file_details
import io
import system
import server/scenarios { CommandResult, read_file_bytes, run_command, write_file }
import ../main { canvas_is, files_in, previewed, refused, with_canvas }
import ../model { AnyFilter, AnyImage, AnyRect, Image, noise }

fn damaged(record: Str) -> CommandResult {
  refused("\"canvas.tilejob/{record}\": this undo record is damaged")
}

type Damage = cut(u16) | flip(u8) | junk(List<u8>) | unreadable | folder | broken_link

fn Damage.do_to(self, name: Str) {
  path = system.any_path(name)
  var record = io.read(path)
  match self {
    :cut(size) => io.save(path, record[..size % record.size])
    :flip(position) => {
      record[position % 64] ^= 1
      io.save(path, record)
    }
    :junk(junk) => io.save(path, concat([junk, List.filled(record.size, u8(0))]))
    :unreadable => file_details.chmod(path, 0)
    :folder => {
      io.remove(path)
      io.make_folders(path)
    }
    :broken_link => {
      io.remove(path)
      file_details.make_symlink("nowhere", path)
    }
  }
}

test "each undo takes back one job exactly" (sample: AnyImage, jobs: [(AnyFilter, AnyRect); 3])
    with scenarios {
  with_canvas(sample.image(), () => {
    var earlier = List<List<u8>?>()
    for (filter, area) in jobs {
      before = read_file_bytes("canvas")
      result = run_command("apply canvas {filter.filter()} --select={area.rect()} --tile 5")
      if result != refused("no pixel of the canvas is selected") {
        expect result.exit_code == 0
        earlier.push(before)
      }
    }

    for before in reverse earlier {
      expect run_command("undo canvas") == CommandResult { stdout: "undone\n" }
      expect read_file_bytes("canvas") == before
    }

    expect run_command("undo canvas") == refused("there's nothing to undo")
    expect canvas_is(sample.image())
  })
}

test "jobs that cancel out or change nothing are still undone one by one" with scenarios {
  image = noise(3, 2, 255)
  with_canvas(image, () => {
    for filter in ["invert", "invert", "blur:0", "invert"] {
      expect run_command("apply canvas {filter}").exit_code == 0
    }

    for expected in [image, image, image.filtered([:invert]), image] {
      expect run_command("undo canvas").exit_code == 0 and canvas_is(expected)
    }

    expect run_command("undo canvas") == refused("there's nothing to undo")
  })
}

test "undo doesn't discard another program's edit" with scenarios {
  edited = noise(3, 2, 255, seed: 7)
  with_canvas(noise(3, 2, 255), () => {
    expect run_command("apply canvas invert").exit_code == 0
    write_file("canvas", edited.file())
    expect run_command("apply canvas blur:1").exit_code == 0
    expect run_command("undo canvas").exit_code == 0
    expect run_command("undo canvas")
      == refused("another program has edited the canvas, and undoing would lose that edit")
    expect canvas_is(edited)
  })
}

test "a damaged record restores the exact canvas or nothing" (
  position: u8,
  is_in_pixels: Bool,
  new_byte: u8?,
) with scenarios {
  image = noise(3, 2, 255)
  with_canvas(image, () => {
    expect run_command("apply canvas invert").exit_code == 0
    var record = read_file_bytes("canvas.tilejob/undo-1") else panic("no record")
    at = if is_in_pixels { record.size - 1 - position % 6 } else { Int(position) % 64 }
    if new_byte is some(byte) { record[at] = byte } else { record.truncate(at) }
    write_file("canvas.tilejob/undo-1", record)

    exit_code = run_command("undo canvas").exit_code
    expect (exit_code == 0 and canvas_is(image))
      or (exit_code == 1 and canvas_is(image.filtered([:invert])))
  })
}

test "a job succeeds after a record that's junk or empty, and is undone as far as that"
    with scenarios {
  (record, contents) = each(("undo-1", "junk"), ("undo-7", ""))
  image = Image { rows: [[65, 90], [97, 122]], white: 255 }
  with_canvas(image, () => {
    write_file("canvas.tilejob/{record}", contents)
    expect run_command("apply canvas invert --view 0,0,2,2")
      == previewed(Image { rows: [[190, 165], [158, 133]], white: 255 })
    expect run_command("undo canvas") == CommandResult { stdout: "undone\n" }
    expect run_command("undo canvas") == damaged(record)
    expect run_command("apply canvas blur:0 --view 0,0,2,2") == previewed(image)
    expect run_command("apply canvas blur:3000 --view 0,0,2,2")
      == previewed(Image { rows: [[94, 94], [94, 94]], white: 255 })
  })
}

test "no damage to old records stops a new job or its undo, and undo skips none" (
  damages: [Damage?; 2],
  filters: [AnyFilter; 2],
) with scenarios {
  with_canvas(noise(3, 2, 255), () => {
    var earlier = List<List<u8>?>()
    for x in 0..2 {
      earlier.push(read_file_bytes("canvas"))
      expect run_command("apply canvas invert --select {x},0,1,2").exit_code == 0
    }

    for at, damage in damages {
      if damage is some(done) { done.do_to("canvas.tilejob/undo-{at + 1}") }
    }

    old_records = files_in("canvas.tilejob")
    for filter in filters {
      earlier.push(read_file_bytes("canvas"))
      expect run_command("apply canvas {filter.filter()}")
        == CommandResult { stdout: "progress 100%\napplied\n" }
    }

    for _ in filters {
      expect run_command("undo canvas") == CommandResult { stdout: "undone\n" }
      expect read_file_bytes("canvas") == earlier.remove(earlier.size - 1)
    }

    expect files_in("canvas.tilejob") == old_records
    for at, before in reverse earlier {
      state = (read_file_bytes("canvas"), files_in("canvas.tilejob"))
      result = run_command("undo canvas")
      if result.exit_code == 0 {
        expect read_file_bytes("canvas") == before
        continue
      }

      // A flipped bit in a checksum can look like another program's edit.
      expect result.exit_code == 1 and damages[at] is not none
      expect result.stderr.contains("undo-{at + 1}") or damages[at] is some(:flip(_))
      expect run_command("undo canvas") == result
      expect (read_file_bytes("canvas"), files_in("canvas.tilejob")) == state
      return
    }
  })
}
