// Allows for memory that a job has freed, but that the allocator can't yet reuse.
//
// What rows of one width have freed is partly kept for others of about that width. So a job whose
// tiles have many widths strands several times what it ever holds, until the allocator takes that
// back. The figures were measured, and test/scattered.py has the kinds of job that strand the most.
import ./job { Job, Workers }

const stranded_per_byte_held = 5
const stranded_per_width = 512 * 1024

fn most_stranded(workers: Workers) -> Int { (8 + 2 * workers) * 1024 * 1024 }

// The workers' own memory has room for what's stranded by this many widths, or this many bytes.
const uncharged_widths = 4
const uncharged_bytes_held = 256 * 1024

// Returns what to set aside for a pass whose schedule and tiles hold this many bytes.
pub fn allowance(job: Job, workers: Workers, held: Int) -> Int {
  // Each rectangle's edges cut tiles, and each border moves them. A mask selects whole tiles.
  widths =
    max(job.selection.rectangles.size, 1) * (1 + job.stack.count(filter => filter.border() > 0))
  by_widths = workers * (widths - uncharged_widths) * stranded_per_width
  by_size = (held - uncharged_bytes_held) * stranded_per_byte_held
  min(by_widths, by_size).clamp(0, most_stranded(workers))
}
