// What a job prints as it runs.
import codec
import server/scenarios { read_file_bytes, run_command, set_disk_fault, start_command }
import ../geometry { Rect }
import ../main { canvas_is, preview_line, with_canvas }
import ../model {
  AnyFilter, AnyImage, AnyRect, AnySelection, Image, Kind, Side, SmallRadius, noise,
}

// Returns the area and the file of a line that's a preview.
fn preview_in(line: Str) -> (Rect, List<u8>)? {
  ["preview", area, encoded] = line.split(' ').list() else return none
  (try Rect.read(area), try codec.from_base64(encoded))
}

test "a preview has a tile's place, and its pixels as a file in base64" with scenarios {
  with_canvas(Image { rows: [[10, 60, 50]], white: 100 }, () => {
    expect run_command("apply canvas invert --select 1,0,2,1 --view 0,0,3,1").stdout
      == "preview 1,0,2,1 UDUKMiAxCjEwMAooMg==\nprogress 100%\napplied\n"
  })
}

test "visible tiles are finished and previewed before the others" with scenarios {
  with_canvas(Image { rows: [[0, 0, 90, 0, 0, 0, 0, 9]], white: 100 }, () => {
    expect run_command("apply canvas blur:1 --tile 2 --view 3,0,1,1").stdout.lines() == [
      preview_line(Image { rows: [[30, 30]], white: 100 }, x: 2),
      "progress 25%",
      "progress 50%",
      "progress 100%",
      "applied",
    ]
  })
}

test "a preview that's printed in pieces is still one line and one file" with scenarios {
  image = noise(each(199, 200, 201), 170, 65535, kind: each(Kind.pgm, Kind.ppm))
  with_canvas(image, () => {
    expect run_command("apply canvas invert --view 0,0,1,1").stdout.lines()
      == [preview_line(image.filtered([:invert])), "progress 100%", "applied"]
  })
}

test "previews show the final pixels of all that's selected and in view" (
  sample: AnyImage,
  filter: AnyFilter,
  selected: [AnyRect; 2],
  radius: SmallRadius,
  view: AnyRect,
  tile_size: Side,
) with scenarios {
  selection = AnySelection { rectangles: [selected[0], selected[1]], mask_seed: none }
  chosen = selection.chosen(sample.width, sample.height)
  feather = each(0, radius + 1)
  expected = sample.image().filtered_inside([filter.filter()], chosen, feather: feather)
  with_canvas(sample.image(), () => {
    options = "--select={selected[0].rect()} --select={selected[1].rect()} --view={view.rect()}"
    result =
      run_command("apply canvas {filter.filter()} {options} --tile {tile_size} --feather {feather}")
    expect canvas_is(expected)

    previews = result.stdout.lines().filter_map(preview_in)
    for (area, file) in previews { expect file == expected.part(area).file() }

    for y, row in chosen {
      for x, is_chosen in row {
        if is_chosen and view.rect().has(x, y) {
          expect previews.any(((area, _)) => area.has(x, y))
        }
      }
    }
  })
}

test "tiles and progress aren't counted once for each channel" with scenarios {
  with_canvas(noise(8, 1, 255, kind: each(Kind.all)), () => {
    expect run_command("plan canvas blur:1 --tile 2").stdout.lines()[1..]
      == ["  blur:1: 4 tiles in 0,0,8,1", "  read: 4 tiles in 0,0,8,1"]
    expect run_command("apply canvas blur:1 --tile 1 --workers 1").stdout
      == "progress 50%\nprogress 100%\napplied\n"
  })
}

test "a job whose reader has gone away stops, and changes nothing" with scenarios {
  image = noise(4, 4, 255)
  with_canvas(image, () => {
    set_disk_fault(:slow(1s))
    process = start_command("apply canvas invert")
    process.close_output()
    expect process.wait_for_exit(1m) == 1
    expect canvas_is(image) and read_file_bytes("canvas.tilejob/draft") is none
  })
}
