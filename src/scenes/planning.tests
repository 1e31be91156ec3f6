// Plans, tile sizes, and refusals for too little memory.
import server/scenarios { CommandResult, run_command, write_file }
import ../filters { Filter }
import ../main { canvas_is, preview_line, previewed, refused, with_canvas }
import ../model { AnyImage, AnyStack, Image, Side, noise }

// Returns the limit that a refusal names, in K.
fn figure_in(refusal: CommandResult) -> Int {
  refusal.stderr.strip_prefix("tilejob: this job needs at least --memory ")
      ?.strip_suffix("K\n")
      ?.to_int()
    else panic("{refusal}")
}

test "plan shows the neighbors that each stage needs, and changes nothing" with scenarios {
  image = noise(40, 40, 255)
  with_canvas(image, () => {
    options = "--tile 10 --select 10,10,20,10 --view 0,0,20,20 --workers 1"
    expect run_command("plan canvas blur:8 sharpen:3 {options}").stdout.lines() == [
      "visible pass using 4125K",
      "  sharpen:3:100: 1 tile in 10,10,10,10",
      "  blur:8: 9 tiles in 7,7,16,16",
      "  read: 16 tiles in 0,0,31,31",
      "pass using 4125K",
      "  sharpen:3:100: 1 tile in 20,10,10,10",
      "  blur:8: 9 tiles in 17,7,16,16",
      "  read: 16 tiles in 9,0,31,31",
    ]

    expect canvas_is(image)
  })
}

test "plan adds no border for invert, and starts with the visible tile wherever it is"
    with scenarios {
  image = Image { rows: List.filled(30, List.filled(40, 65)), white: 100 }
  with_canvas(image, () => {
    options = "--tile 10 --select 12,10,18,5 --view 25,12,1,1 --workers 1"
    result = run_command("plan canvas blur:6 invert sharpen:2:50 {options}")
    expect result.exit_code == 0 and canvas_is(image)
    expect result.stdout.lines() == [
      "visible pass using 4118K",
      "  sharpen:2:50: 1 tile in 20,10,10,5",
      "  invert: 6 tiles in 18,8,14,9",
      "  blur:6: 6 tiles in 18,8,14,9",
      "  read: 9 tiles in 12,2,26,21",
      "pass using 4115K",
      "  sharpen:2:50: 1 tile in 12,10,8,5",
      "  invert: 4 tiles in 10,8,12,9",
      "  blur:6: 4 tiles in 10,8,12,9",
      "  read: 9 tiles in 4,2,24,21",
    ]
  })
}

test "a given tile size is obeyed, and with no radius over 256 the size is 256" with scenarios {
  (row, options, x, pixel) = each(
    (List<u16>.filled(1, 65) + [90], "blur:3000 --tile 1", 1, u16(78)),
    (List<u16>.filled(256, 65) + [122], "blur:256", 256, u16(65)),
  )

  with_canvas(Image { rows: [row], white: 255 }, () => {
    expect run_command("apply canvas {options} --view {x},0,1,1").stdout.lines() == [
      preview_line(Image { rows: [[pixel]], white: 255 }, x),
      "progress 50%",
      "progress 100%",
      "applied",
    ]
  })
}

test "a wide job chooses larger tiles, which plan shows, and gets the same pixels" with scenarios {
  stack: List<Filter> = [:invert, each(Filter.blur(257), Filter.sharpen(600, 50))]
  image = noise(520, 1, 255)
  with_canvas(image, () => {
    job = "canvas {stack[0]} {stack[1]} --view 0,0,1,1 --workers 1"
    expect run_command("plan {job}").stdout.lines()[1] == "  {stack[1]}: 1 tile in 0,0,520,1"
    expect run_command("apply {job}") == previewed(image.filtered(stack))
    expect canvas_is(image.filtered(stack))
  })
}

test "a refusal names the least memory that will do" with scenarios {
  image = noise(40, 40, 255)
  with_canvas(image, () => {
    command = "apply canvas blur:4 sharpen:2 --tile 8 --memory"
    refusal = run_command("{command} 16K")
    expect refusal.exit_code == 1
    needed = figure_in(refusal)
    expect run_command("{command} {needed - 1}K") == refusal and canvas_is(image)
    expect run_command("{command} {needed}K").exit_code == 0
    expect canvas_is(image.filtered([:blur(4), :sharpen(2, 100)]))
  })
}

test "a refusal of several rectangles names what the hardest tile needs" with scenarios {
  image = Image { rows: List.filled(30, List.filled(40, 65)), white: 100 }
  with_canvas(image, () => {
    selection = "--select 20,15,1,1 --select 2,2,2,1 --select 35,25,1,3"
    expect run_command("apply canvas blur:8 blur:8 --tile 1 {selection} --memory 4M --workers 1")
      == refused("this job needs at least --memory 6904K")
    expect canvas_is(image)
  })
}

test "a limit too small to count the plan or the mask gets a figure that will do" with scenarios {
  with_canvas(noise(2, 2, 255), () => {
    command = "{each("apply", "plan")} canvas blur:50 {each("", "--mask canvas")} --memory"
    refusal = run_command("{command} {each("0", "1K")}")
    expect refusal.exit_code == 1 and refusal.stdout == ""
    expect run_command("{command} {figure_in(refusal)}K").stderr == ""
  })
}

test "no command is refused with the limit that it named, or a larger one" (
  sample: AnyImage,
  any_stack: AnyStack,
  has_mask: Bool,
  tile_size: Side?,
  limit: u16,
  spare_kilobytes: u16,
) with scenarios {
  words = any_stack.map(filter => filter.filter().text()).join(" ")
  mask = if has_mask { "--mask mask.pgm" } else { "" }
  tile = if tile_size is some(size) { "--tile {size}" } else { "" }
  job = "canvas {words} {mask} {tile} --view 0,0,1,1 --memory"
  with_canvas(sample.image(), () => {
    write_file("mask.pgm", noise(sample.width, sample.height, 1).filtered([:threshold(0)]).file())
    refusal = run_command("apply {job} {limit}")
    expect run_command("plan {job} {limit}") == refusal
    expect run_command("plan {job} {figure_in(refusal) + spare_kilobytes}K").exit_code == 0
    expect run_command("apply {job} {figure_in(refusal)}K").exit_code == 0
  })
}

test "a small job with scattered rectangles still fits in a small limit" with scenarios {
  rows: List<List<u16>> = [
    [0, 37, 74, 10, 47, 84, 20, 57],
    [53, 90, 26, 63, 100, 36, 73, 9],
    [5, 42, 79, 15, 52, 89, 25, 62],
    [58, 95, 31, 68, 4, 41, 78, 14],
    [10, 47, 84, 20, 57, 94, 30, 67],
  ]

  with_canvas(Image { rows, white: 100 }, () => {
    selection = "--select=0,0,1,1 --select=6,1,2,1 --select=3,2,1,2 --select=7,4,1,1"
    changed = Image {
      rows: [
        [52, 37, 74, 10, 47, 84, 20, 57],
        [53, 90, 26, 63, 100, 36, 51, 50],
        [5, 42, 79, 45, 52, 89, 25, 62],
        [58, 95, 31, 44, 4, 41, 78, 14],
        [10, 47, 84, 20, 57, 94, 30, 44],
      ],
      white: 100,
    }

    expect run_command(
      "apply canvas sharpen:1 invert blur:2 {selection} --memory 9M --view 0,0,8,5"
    ) == previewed(changed)
  })
}
