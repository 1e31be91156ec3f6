// Words for claims about what's written to a file. They're never run.
//
// If every write agrees with some contents, then each byte that was written now has its value in
// those contents, whatever order the writes came in, and every other byte is as it was.
import io

// True if every write so far went to this file, and was of what `contents` has at that position.
pub spec fn writes_agree_with(name: Str, contents: [u8]) -> Bool {
  every io.File.write_at(file, at, bytes) returned _ {
    file.name == name and appears_at(contents, bytes, at)
  }
}

// True if a write has covered the bytes in from..to.
pub spec fn has_written(from: Int, to: Int) -> Bool {
  any io.File.write_at(_, at, bytes) returned _ { at <= from and to <= at + bytes.size }
}
