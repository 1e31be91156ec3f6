// Selecting pixels by a mask.
import server/scenarios { run_command, write_file }
import ../main { canvas_is, previewed, refused, with_canvas }
import ../model { Image, Kind, noise }

test "a mask selects the pixels that aren't black, along with any rectangles" with scenarios {
  with_canvas(Image { rows: [[1, 2, 3], [4, 5, 6]], white: 9 }, () => {
    write_file("mask.pgm", Image { rows: [[0, 1, 0], [300, 0, 0]], white: 300 }.file())
    expect run_command("apply canvas invert --mask mask.pgm --tile 2").exit_code == 0
    expect canvas_is(Image { rows: [[1, 7, 3], [5, 5, 6]], white: 9 })
    expect run_command("apply canvas threshold:1 --mask mask.pgm --select 2,1,1,1").exit_code == 0
    expect canvas_is(Image { rows: [[1, 9, 3], [9, 5, 9]], white: 9 })
    expect run_command("undo canvas").exit_code == 0
    expect canvas_is(Image { rows: [[1, 7, 3], [5, 5, 6]], white: 9 })
  })
}

test "only the last --mask counts" with scenarios {
  with_canvas(Image { rows: [[10, 30]], white: 100 }, () => {
    write_file("left.pgm", Image { rows: [[100, 0]], white: 100 }.file())
    write_file("right.pgm", Image { rows: [[0, 100]], white: 100 }.file())
    expect run_command("apply canvas invert --mask left.pgm --mask right.pgm --view 0,0,2,1")
      == previewed(Image { rows: [[70]], white: 100 }, x: 1)
  })
}

test "a mask that's empty, the wrong size or over the memory limit is refused" with scenarios {
  image = noise(2, 1, 255)
  with_canvas(image, () => {
    write_file("black.pgm", Image { rows: [[0, 0]], white: 1 }.file())
    write_file("tall.pgm", Image { rows: [[1], [1]], white: 1 }.file())
    expect run_command("apply canvas invert --mask black.pgm")
      == refused("no pixel of the canvas is selected")
    expect run_command("apply canvas invert --mask tall.pgm")
      == refused("the mask has to be the same size as the canvas")
    expect run_command("apply canvas invert --mask black.pgm --memory 10")
      == refused("this job needs at least --memory 4098K")
    expect canvas_is(image)
  })
}

test "a mask has to be a PGM, whatever the canvas is" with scenarios {
  image = noise(2, 1, 255, kind: :ppm)
  with_canvas(image, () => {
    write_file("m.ppm", noise(2, 1, 255, kind: each(Kind.all[1..])).file())
    expect run_command("apply canvas invert --mask m.ppm")
      == refused("\"m.ppm\": not a binary PGM file (P5)")
    expect canvas_is(image)

    write_file("m.ppm", Image { rows: [[0, 1]], white: 1 }.file())
    expect run_command("apply canvas invert --mask m.ppm").exit_code == 0
    expect canvas_is(image.filtered_inside([:invert], [[false, true]]))
  })
}
