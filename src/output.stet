// The output folder, which appears whole or not at all.
import io

// Calls `fill` with an empty folder, which becomes `{out}/sorted` once all of it is on the disk.
pub fn save_folder<T: Owned, E>(out: Path, fill: fn(Path) -> T fails E | io.Error) -> T
    fails E | io.Error {
  io.make_folders(out)
  _lock = io.lock("{out}/", 0s)
  finished: Path = "{out}/sorted"
  if io.stat_no_follow(finished) is not none { fail io.error(finished, :exists) }

  // A run that was killed leaves this behind.
  unfinished: Path = "{out}/sorted.unfinished"
  io.remove_tree(unfinished)
  io.make_folders(unfinished)
  answer = fill(unfinished) catch e {
    io.remove_tree(unfinished) catch _ {}  // The first failure is the one to report.
    fail e
  }

  io.sync_tree(unfinished)
  io.rename_new(unfinished, finished)
  answer
}

// No file is kept open, since there may be more samples than a process can have open files.
pub fn add_reads(folder: Path, name: Str, reads: [u8]) {
  file = io.open_to_write("{folder}/{name}.fastq", create: false)
  file.add(reads)
  file.close()
}

// On a disk that takes two names to be the same, this fails instead of mixing two samples.
pub fn create_pile(folder: Path, name: Str) {
  io.create_new("{folder}/{name}.fastq", replacing: none).close()
}
