// Fading a job's effect toward the selection's edge.
import server/scenarios { CommandResult, run_command, write_file }
import ../main { canvas_is, preview_line, previewed, refused, with_canvas, with_empty_disk }
import ../model { Image, noise, strip }

test "a feathered edge takes 1/5, then 3/5, then all of the effect" with scenarios {
  image = Image { rows: [List.filled(12, 0)], white: 100 }
  with_canvas(image, () => {
    edge = Image { rows: [[20, 60, 100, 100, 60, 20]], white: 100 }
    expect run_command("apply canvas invert --select 3,0,6,1 --feather 2 --view 3,0,6,1")
      == previewed(edge, x: 3)
    expect canvas_is(Image { rows: [[0, 0, 0, 20, 60, 100, 100, 60, 20, 0, 0, 0]], white: 100 })
    expect run_command("undo canvas") == CommandResult { stdout: "undone\n" } and canvas_is(image)
  })
}

test "feathered corners come out rounded" with scenarios {
  with_canvas(Image { rows: List.filled(9, List.filled(9, 100)), white: 100 }, () => {
    rounded = Image {
      rows: [
        [100, 67, 67, 67, 100],
        [67, 0, 0, 0, 67],
        [67, 0, 0, 0, 67],
        [67, 0, 0, 0, 67],
        [100, 67, 67, 67, 100],
      ],
      white: 100,
    }

    expect run_command("apply canvas invert --select 2,2,5,5 --feather 1 --view 2,2,5,5")
      == previewed(rounded, x: 2, y: 2)
  })
}

test "nothing fades at the canvas's edge, or where rectangles touch or overlap" with scenarios {
  with_canvas(Image { rows: [List.filled(12, 0)], white: 100 }, () => {
    job = "canvas invert --select -3,0,7,1 --select 4,0,3,1 --select 5,0,4,1 --feather 2"
    expect run_command("apply {job} --tile 4 --workers 1 --view 0,0,12,1").stdout.lines() == [
      preview_line(Image { rows: [[100, 100, 100, 100]], white: 100 }),
      preview_line(Image { rows: [[100, 100, 100, 60]], white: 100 }, x: 4),
      preview_line(Image { rows: [[20]], white: 100 }, x: 8),
      "progress 100%",
      "applied",
    ]
  })
}

test "a mask is feathered, however bright its pixels are" with scenarios {
  with_canvas(Image { rows: [[41, 41, 51, 41, 41, 41]], white: 100 }, () => {
    write_file("mask.pgm", Image { rows: [[1, 100, 7, 0, 0, 0]], white: 100 }.file())
    faded = Image { rows: [[0, 21, 61]], white: 100 }
    expect run_command("apply canvas threshold:50 --mask mask.pgm --feather 2 --view 0,0,3,1")
      == previewed(faded)
  })
}

test "a rectangle and a mask are feathered as one selection" with scenarios {
  with_canvas(Image { rows: List.filled(3, List.filled(5, 10)), white: 100 }, () => {
    mask = Image { rows: [[0, 0, 1, 1, 1], [0, 0, 0, 1, 1], [0, 0, 1, 1, 1]], white: 1 }
    write_file("mask.pgm", mask.file())
    rows: List<List<u16>> = [[90, 63, 63, 63, 90], [90, 72, 10, 72, 90], [90, 63, 63, 63, 90]]
    options = "--select 0,0,2,3 --mask mask.pgm --feather 1 --view 0,0,5,3"
    expect run_command("apply canvas invert {options}") == previewed(Image { rows, white: 100 })
  })
}

test "each color of a PPM is feathered, after the whole stack" with scenarios {
  (red, green, pink) = ([u8(90), 0, 30], [u8(0), 60, 30], [u8(90), 0, 100])
  with_empty_disk(() => {
    write_file("canvas", concat(["P6\n8 1\n100\n", red, red, red, green, pink, green, red, red]))
    faded = strip(:ppm, 100, [[73, 27, 43], [40, 80, 47], [70, 60, 47], [13, 67, 36]])
    expect run_command("apply canvas blur:1 invert --select 2,0,4,1 --feather 1 --view 2,0,4,1")
      == previewed(faded, x: 2)
  })
}

test "a feathered blur gives clear pixels alpha, and none of their hidden color" with scenarios {
  layer =
    strip(:gray_alpha, 100, [[80, 100], [60, 100], [5, 0], [99, 0], [7, 0], [40, 50], [20, 100]])
  with_canvas(layer, () => {
    expect run_command("apply canvas blur:2 --select 2,0,3,1 --feather 1 --view 0,0,7,1")
      == previewed(strip(:gray_alpha, 100, [[70, 13], [53, 30], [27, 10]]), x: 2)
  })
}

test "a selection that's too thin for its feathering is still one step to undo" with scenarios {
  image = Image { rows: [[10, 20, 30, 40, 50, 60, 70, 80]], white: 100 }
  with_canvas(image, () => {
    kept = Image { rows: [[40, 50]], white: 100 }
    expect run_command("apply canvas invert --select 3,0,2,1 --feather 1000 --view 3,0,2,1")
      == previewed(kept, x: 3)
    expect canvas_is(image) and run_command("undo canvas") == CommandResult { stdout: "undone\n" }
    expect run_command("undo canvas") == refused("there's nothing to undo")
  })
}

test "feathering leaves a hole in the selection alone, however small" with scenarios {
  with_canvas(Image { rows: [List.filled(7, 0)], white: 100 }, () => {
    expect run_command(
      "apply canvas invert --select 0,0,3,1 --select 4,0,3,1 --feather 2"
    ).exit_code == 0
    expect canvas_is(Image { rows: [[100, 50, 60, 0, 60, 50, 100]], white: 100 })
  })
}

test "--feather takes only a whole number from 0 to 1000" with scenarios {
  image = Image { rows: [[65, 66]], white: 100 }
  with_canvas(image, () => {
    value = each("1001", "-1", "1.5", "soft", "")
    result = run_command("{each("apply", "plan")} canvas invert --feather {value}")
    expect result.exit_code == 2 and result.stdout == "" and result.stderr.contains("feather")
    expect canvas_is(image)
  })
}

// The limits are such that the wide job is refused, takes small tiles, and takes large ones.
test "feathering changes no plan, even where the job chooses its tile size" with scenarios {
  with_canvas(noise(2100, 1, 255), () => {
    job = "canvas {each("blur:1", "blur:257")} --select 9,0,2080,1 --view 0,0,99,1"
    command = "plan {job} --memory {each("1K", "4125K", "256M")}"
    expect run_command("{command} --feather 1000") == run_command(command)
  })
}
