// These tests run the real main on a simulated machine.
import server/scenarios {
  CommandResult, check_all_or_nothing, check_concurrent, read_file_bytes, run_command, write_file,
}
import ./model { AnyImage, AnyRect, AnySelection, AnyStack, Image, Side, noise }

fn with_canvas(image: Image, scene: fn()) {
  scenarios.run(main, autostart: false, () => {
    write_file("c.pgm", image.pgm())
    scene()
  })
}

fn canvas_is(image: Image) -> Bool { read_file_bytes("c.pgm") == image.pgm() }

fn refused(message: Str) -> CommandResult {
  CommandResult { exit_code: 1, stderr: "tilejob: {message}\n" }
}

test "filters run in order, and only the selection changes" with scenarios {
  with_canvas(Image { rows: [[0, 0, 90, 0, 0]], white: 100 }, () => {
    expect run_command("apply c.pgm blur:1 invert --select 2,0,9,9 --tile 2")
      == CommandResult { stdout: "applied\n" }
    expect canvas_is(Image { rows: [[0, 0, 70, 70, 100]], white: 100 })
  })
}

test "the canvas matches the whole image filtered in one pass" (
  sample: AnyImage,
  any_stack: AnyStack,
  tile_size: Side,
) with scenarios {
  stack = any_stack.map(filter => filter.filter())
  with_canvas(sample.image(), () => {
    words = stack.map(filter => filter.text()).join(" ")
    expect run_command("apply c.pgm {words} --tile {tile_size}").exit_code == 0
    expect canvas_is(sample.image().filtered(stack))
  })
}

test "the header and anything after the pixels are kept" with scenarios {
  scenarios.run(main, autostart: false, () => {
    write_file("c.pgm", "P5 # mine\n2 1 130\nABtail")
    expect run_command("apply c.pgm invert").exit_code == 0
    expect read_file_bytes("c.pgm") == "P5 # mine\n2 1 130\nA@tail".bytes
  })
}

test "a job that can't run is refused, and says why" with scenarios {
  image = noise(40, 40, 255)
  with_canvas(image, () => {
    write_file("text", "hello")
    expect run_command("apply none invert") == refused("\"none\": no such file or folder")
    expect run_command("apply text invert") == refused("\"text\": not a binary PGM file (P5)")
    expect run_command("apply . invert")
      == refused("the canvas has to be a regular file, and not a link")
    expect run_command("apply c.pgm invert --select 40,0,5,5")
      == refused("no pixel of the canvas is selected")
    for words in ["", "blur", "invert --tile 0", "invert --memory lots", "invert --select 1,2"] {
      expect run_command("apply c.pgm {words}").exit_code == 2
    }

    expect canvas_is(image)
  })
}

test "a refusal names the least memory that will do" with scenarios {
  image = noise(40, 40, 255)
  with_canvas(image, () => {
    command = "apply c.pgm blur:4 sharpen:2 --tile 8 --memory"
    refusal = run_command("{command} 16K")
    expect refusal.exit_code == 1
    needed = refusal.stderr.strip_prefix("tilejob: this job needs at least --memory ")
        ?.strip_suffix("K\n")
        ?.to_int()
      else panic("{refusal.stderr}")
    expect run_command("{command} {needed - 1}K") == refusal and canvas_is(image)
    expect run_command("{command} {needed}K").exit_code == 0
    expect canvas_is(image.filtered([:blur(4), :sharpen(2, 100)]))
  })
}

test "a bad pixel in the last tile leaves the canvas as it was" with scenarios {
  var image = noise(9, 9, 100)
  image.rows[8][8] = 101
  with_canvas(image, () => {
    result = run_command("apply c.pgm blur:1 --tile 1")
    expect result.exit_code == 1
    expect result.stderr == "tilejob: \"c.pgm\": a pixel is above the file's maximum value\n"
    expect canvas_is(image) and read_file_bytes("c.pgm.tilejob/draft") is none
  })
}

test "a kill, a power cut or a failing disk leaves the old canvas or the new" with scenarios {
  with_canvas(noise(3, 2, 255), () => {
    check_all_or_nothing("apply c.pgm blur:1 --tile 2", ignored_files: ["c.pgm.tilejob/draft"])
  })
}

test "two jobs on one canvas take turns" with scenarios {
  with_canvas(noise(3, 2, 255), () => {
    check_concurrent("apply c.pgm blur:1 --tile 2", "apply c.pgm threshold:128")
  })
}
