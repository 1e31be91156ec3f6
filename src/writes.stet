// Words for claims about what's written to a file. They're never run.
import io

// True if every write so far went to this file, and was of what `contents` has at that position.
pub spec fn writes_agree_with(name: Str, contents: [u8]) -> Bool {
  every io.File.write_at(file, at, bytes) returned _ {
    file.name == name and appears_at(contents, bytes, at)
  }
}

// True if a write has covered the bytes in from..to.
pub spec fn has_written(from: Int, to: Int) -> Bool {
  any io.File.write_at(_, at, bytes) returned _ { at <= from and to <= at + bytes.size }
}

// True if the writes so far would turn a file that held `before` into one that holds `after`. Each
// byte is either right already or has been written, and no write is wrong, so their order doesn't
// matter.
pub spec fn writes_turn(name: Str, before: [u8], after: [u8]) -> Bool {
  before.size <= after.size
    and writes_agree_with(name, after)
    and every at in 0..after.size { before.get(at) == after[at] or has_written(at, at + 1) }
}
