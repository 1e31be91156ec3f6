// The header of a PAM file, which has a line for each of its values.
part of netpbm

// Each has one more channel than the one before.
const tuple_types: List<Text> = ["GRAYSCALE", "GRAYSCALE_ALPHA", "RGB", "RGB_ALPHA"]

// No keyword or tuple type is this long, so the rest of such a word isn't worth reading.
const overlong_word = 32

fn HeaderReader.peek(edit self, file: io.File) -> u8 {
  byte = @next(file)
  @position -= 1
  byte
}

// Stays on the same line.
fn HeaderReader.skip_blanks(edit self, file: io.File) {
  while @peek(file).is_space() and @peek(file) != '\n' { @position += 1 }
}

// Returns true, and goes on to the next line, if nothing is left of this one.
fn HeaderReader.ends_line(edit self, file: io.File) -> Bool {
  @skip_blanks(file)
  @next(file) == '\n'
}

// Returns the line's next word, which is empty if there isn't one.
fn HeaderReader.word(edit self, file: io.File) -> Text {
  @skip_blanks(file)
  var word = List<u8>()
  while not @peek(file).is_space() and word.size < overlong_word { word.push(@next(file)) }
  word.utf8_lossy()
}

// Returns the first word of the next line that isn't blank or a comment.
fn HeaderReader.keyword(edit self, file: io.File) -> Text {
  loop {
    word = @word(file)
    if not word.is_empty() and not word.starts_with("#") { return word }
    while @next(file) != '\n' {}
  }
}

// Returns none unless a number from 1 to `most` comes next.
fn HeaderReader.count(edit self, file: io.File, most: Length) -> Length? {
  @skip_blanks(file)
  var number = 0
  while @peek(file).to_digit(10) is some(digit) {
    number = number * 10 + digit
    if number > most { return none }
    @position += 1
  }

  Length.of(number)
}

// Reads the value after a keyword. That of TUPLTYPE is the depth that goes with it.
fn HeaderReader.value(edit self, file: io.File, keyword: Str) -> Length {
  match keyword {
    "WIDTH" | "HEIGHT" => @count(file, max_length) else fail damaged(file, :bad_size)
    "DEPTH" => @count(file, tuple_types.size) else fail damaged(file, :wrong_depth)
    "MAXVAL" => @count(file, 65535) else fail damaged(file, :bad_white)
    "TUPLTYPE" => {
      word = @word(file)
      1 + (tuple_types.find(word) else fail damaged(file, :bad_tuple_type(word)))
    }
    else => fail damaged(file, :unknown_line(keyword))
  }
}

// Reads the lines after the first, and returns each keyword's value.
fn HeaderReader.values(edit self, file: io.File) -> Map<Text, Length> {
  var values = Map<Text, Length>()
  loop {
    keyword = @keyword(file)
    if values.has(keyword) { fail damaged(file, :repeated_line(keyword)) }
    if keyword != "ENDHDR" { values[keyword] = @value(file, keyword) }
    if not @ends_line(file) { fail damaged(file, :overfull_line(keyword)) }
    if keyword == "ENDHDR" { return values }
  }
}

fn required(file: io.File, values: Map<Text, Length>, keyword: Str) -> Length {
  values.get(keyword) else fail damaged(file, :missing_line(keyword))
}

// Reads the rest of a PAM header, after its first two bytes.
fn HeaderReader.pam_layout(edit self, file: io.File) -> Layout {
  if not @ends_line(file) { fail damaged(file, :not_pam) }

  values = @values(file) catch Damaged { problem: :cut_short, .. } {
    fail damaged(file, :missing_line("ENDHDR"))
  }

  (width, height) = (required(file, values, "WIDTH"), required(file, values, "HEIGHT"))
  (depth, white) = (required(file, values, "DEPTH"), u16(required(file, values, "MAXVAL")))
  if required(file, values, "TUPLTYPE") != depth { fail damaged(file, :wrong_depth) }
  Layout { width, height, white, header_size: @position, format: :pam, depth }
}

fn Layout.pam_header_for(self, area: Rect) -> Text {
  "P7\nWIDTH {area.width()}\nHEIGHT {area.height()}\nDEPTH {@depth}\nMAXVAL {@white}\n"
    + "TUPLTYPE {tuple_types[@depth - 1]}\nENDHDR\n"
}
