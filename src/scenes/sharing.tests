// Other runs and other programs that use the canvas or its work files.
import file_details
import io
import system
import unix { FileControl }
import server/scenarios {
  becomes_true, check_concurrent, main_host, read_file_bytes, run_command, set_disk_fault,
  start_command, wait, write_file,
}
import ../main { Change, canvas_is, files_in, with_history, work_files }
import ../model { noise }

fn has_draft() -> Bool { read_file_bytes("canvas.tilejob/draft") is not none }

// Calls `meddle` during each sync in turn, from the making of a run's draft until its rename. Each
// of those runs has to fail, and to leave the canvas and its history as `meddle` left them.
fn expect_runs_give_way(change: Change, meddle: fn(), put_back: fn()) {
  with_history(() => {
    (canvas, history) = (read_file_bytes("canvas"), files_in("canvas.tilejob"))
    set_disk_fault(:slow(1s))
    for seconds in 0..20 {
      process = start_command(change.command)
      expect becomes_true(1m, has_draft)
      wait(1s * seconds)
      if read_file_bytes("canvas") != canvas {
        expect seconds > 0 and process.wait_for_exit(1m) == 0
        return
      }

      meddle()
      meddled = read_file_bytes("canvas")
      expect process.wait_for_exit(1m) == 1
      expect process.stderr()
        == "tilejob: another program changed the canvas while this one was running\n"
      expect read_file_bytes("canvas") == meddled and files_in("canvas.tilejob") == history
      put_back()
    }

    panic("the change never finished")
  })
}

// Like a write through a mapping, this leaves the file's size and times as they were.
fn flip_bit(position: u8, bit: u8) {
  main_host().edit_disk(disk => {
    edit contents = disk.files.get("canvas") else panic("no canvas")
    contents[position % contents.size] ^= u8(1) << (bit % 8)
  })
}

fn set_access(mode: Int, user: Int, group: Int) {
  file_details.chown("canvas", user, group)
  file_details.chmod("canvas", mode)
}

test "two runs on one canvas take turns" with scenarios {
  (first, second) = (each(Change.blur, Change.undo), each(Change.threshold, Change.undo))
  with_history(() => check_concurrent(first.command, second.command))
}

test "a job doesn't overwrite what another program saves meanwhile" with scenarios {
  edited = noise(3, 2, 255, seed: 7)
  with_history(() => {
    before = files_in("canvas.tilejob")
    set_disk_fault(:slow(1s))
    process = start_command(Change.blur.command)
    expect becomes_true(1m, () => process.stdout().contains("progress 100%"))
    write_file("canvas", edited.file())

    expect process.wait_for_exit(1m) == 1
    expect process.stderr()
      == "tilejob: another program changed the canvas while this one was running\n"
    expect canvas_is(edited) and files_in("canvas.tilejob") == before
  })
}

test "no run overwrites another program's edit, however quiet" (position: u8, bit: u8)
    with scenarios {
  change = each(Change.blur, Change.undo)
  expect_runs_give_way(change, () => flip_bit(position, bit), () => flip_bit(position, bit))
}

test "no run takes back a change to who may use the canvas" with scenarios {
  change = each(Change.blur, Change.undo)
  (mode, user, group) =
    each((0o600, 0, 0), (0o444, 0, 0), (0o664, 0, 0), (0o644, 7, 0), (0o644, 0, 7))
  expect_runs_give_way(change, () => set_access(mode, user, group), () => set_access(0o644, 0, 0))
}

// Linux keeps an access list as an attribute, and changing one needn't change the mode.
test "no run drops an attribute that the canvas is given meanwhile" with scenarios {
  var value = 0
  expect_runs_give_way(
    each(Change.blur, Change.undo),
    () => {
      value += 1
      file = io.open_to_write("canvas", durable: false)
      expect FileControl.set_attribute(file.handle, "user.tag", "{value}") is :done
    },
    () => {},
  )
}

test "no link among the work files leads a run to change another folder" with scenarios {
  (link, target) = each(
    ("canvas.tilejob", "/here/other"),
    ("canvas.tilejob/draft", "/here/other/draft"),
    ("canvas.tilejob/unfinished-undo", "/here/other/unfinished-undo"),
    ("canvas.tilejob/undo-1", "/here/other/undo-1"),
    ("canvas.tilejob/undo-2", "/here/other/undo-2"),
  )

  with_history(() => {
    // These are good records, so that a run has no other reason to stop.
    record = read_file_bytes("canvas.tilejob/undo-1") else panic("no record")
    for name in work_files { write_file("other/{name}", record) }
    io.remove_tree(system.any_path(link))
    file_details.make_symlink(system.any_path(target), system.any_path(link))

    _ = run_command(each(Change.blur, Change.undo).command)
    expect io.list_names("other") == work_files.sorted()
    expect work_files.all(name => read_file_bytes("other/{name}") == record)
  })
}
