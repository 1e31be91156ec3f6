// Runs that a signal, a kill, a power cut or a failing disk cuts short.
import file_details
import unix
import server/scenarios {
  CommandResult, check_all_or_nothing, run_command, set_disk_fault, start_command, wait, write_file,
}
import ../main {
  Change, canvas_is, files_in, previewed, refused, with_empty_disk, with_history, work_files,
}
import ../model { Image, noise }

// Every sync takes a second, so the signal comes during each of them in turn.
test "a signal cancels a change without a trace, or comes too late to matter" with scenarios {
  (signal, signal_code) = each((unix.SignalKind.int, 130), (unix.SignalKind.term, 143))
  original = noise(3, 2, 255)
  inverted = original.filtered([:invert])
  (change, target) = each((Change.blur, inverted.filtered([:blur(1)])), (Change.undo, original))
  with_history(() => {
    before = files_in("canvas.tilejob")
    set_disk_fault(:slow(1s))
    for seconds in 0..20 {
      process = start_command(change.command)
      wait(1s * seconds + 500ms)
      process.signal(signal)
      exit_code = process.wait_for_exit(1m)
      if exit_code == 0 {
        expect seconds >= 2 and canvas_is(target) and process.stderr() == ""
        return
      }

      expect exit_code == signal_code
      expect process.stderr() == "tilejob: canceled, and the canvas is unchanged\n"
      expect canvas_is(inverted) and files_in("canvas.tilejob") == before
    }

    panic("the change never finished")
  })
}

test "a kill, a power cut or a failing disk leaves the old canvas or the new" with scenarios {
  command = each(Change.blur, Change.undo).command
  with_history(() => {
    check_all_or_nothing(command, ignored_files: work_files.map(name => "canvas.tilejob/{name}"))
  })
}

test "whatever fails, the exit code tells what happened, and undo still works" with scenarios {
  original = noise(3, 2, 255)
  inverted = original.filtered([:invert])
  (change, target) = each((Change.blur, inverted.filtered([:blur(1)])), (Change.undo, original))
  with_history(() => {
    var exit_code = 0
    simulate(() => { exit_code = run_command(change.command).exit_code })
    match exit_code {
      0 => expect canvas_is(target)
      1 | 143 => expect canvas_is(inverted)
      3 | 137 => expect canvas_is(target) or canvas_is(inverted)
      else => panic("exit code {exit_code}")
    }

    if change is :blur and canvas_is(target) { expect run_command("undo canvas").exit_code == 0 }
    if not canvas_is(original) {
      expect canvas_is(inverted) and run_command("undo canvas").exit_code == 0
    }

    expect canvas_is(original)
    expect run_command("undo canvas") == refused("there's nothing to undo")
  })
}

// Putting the earlier file back leaves just what a crash before the rename does.
test "undo gets past a crash's record that the next job couldn't read" with scenarios {
  original = noise(3, 2, 255)
  with_history(() => {
    expect run_command(Change.blur.command).exit_code == 0
    write_file("canvas", original.filtered([:invert]).file())
    file_details.chmod("canvas.tilejob/undo-2", 0)
    expect run_command(Change.threshold.command).exit_code == 0
    write_file("canvas", original.filtered([:invert]).file())
    file_details.chmod("canvas.tilejob/undo-2", 0o644)

    expect run_command("undo canvas").exit_code == 0 and canvas_is(original)
  })
}

test "a draft that another run left is no part of the next job" with scenarios {
  image = Image { rows: [[10, 20, 30, 40], [50, 60, 70, 80]], white: 100 }
  with_empty_disk(() => {
    write_file("art/canvas", image.file())
    write_file("art/canvas.tilejob/draft", "P5\n4 2\n100\ndddd2<FP")
    expect run_command("apply art/canvas invert --select 1,0,2,1")
      == CommandResult { stdout: "progress 100%\napplied\n" }
    changed = Image { rows: [[10, 80, 70, 40], [50, 60, 70, 80]], white: 100 }
    expect run_command("apply art/canvas blur:0 --view 0,0,4,2") == previewed(changed)
    expect run_command("undo art/canvas") == CommandResult { stdout: "undone\n" }
  })
}
