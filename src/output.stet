// The output folder, which appears whole or not at all.
import cores
import io
import unix { Process }
import ./fastq { Mate }
import ./input { Origin }
import ./links
import ./piles { Block }

pub data InputInTheWay { path: Text }

// Calls `fill` with an empty folder, which becomes `{out}/sorted` once all of it is on the disk.
pub fn save_folder<T: Owned, E>(
  out: Path,
  inputs: [Origin],
  fill: fn(Path) -> T fails E | io.Error,
) -> T fails E | io.Error | InputInTheWay {
  _lock = io.Folder.open_or_create(out).lock(0s)
  finished: Path = "{out}/sorted"
  if io.stat_no_follow(finished) is not none { fail io.error(finished, :exists) }

  // A run that was killed leaves this behind.
  unfinished: Path = "{out}/sorted.unfinished"
  remove_leftovers(unfinished, inputs)
  io.make_folders(unfinished)
  answer = fill(unfinished) catch e {
    io.remove_tree(unfinished) catch _ {}  // The first failure is the one to report.
    fail e
  }

  io.sync_tree(unfinished)
  io.rename_new(unfinished, finished)
  answer
}

// Files are compared by what they are, since a link or a descriptor can give one any name.
fn remove_leftovers(path: Path, inputs: [Origin]) {
  top = io.stat_no_follow(path) else return
  var leftovers: List<(Path, io.Stat)> = [(path, top)]
  if top.kind is :folder {
    for entry in io.walk(path, _ => true) { leftovers.push((entry.path, entry.stat)) }
  }

  // A link that an input is named through is part of that input, wherever it leads.
  var kept = inputs.filter_map(origin => origin.stat)
  if leftovers.any(((_, stat)) => stat.kind is :link) {
    for origin in inputs {
      if origin.path is some(named) { kept.append(links.on_the_way(named)) }
    }
  }

  for (place, stat) in leftovers {
    if kept.any(each => each.is_same_file(stat)) { fail InputInTheWay { path: place.display() } }
  }

  io.remove_tree(path)
}

// Each pile's file, and then each one's file of mates, if there are any. There may be more than a
// process can have open, so those that aren't in `open` are opened for each block.
pub type PileFiles { folder: Path, pile_count: Size, paths: List<Path>, open: List<io.File> }
  claim @open.size <= @paths.size
  claim every pile, file in @open { file.name == @paths[pile].display() }

fn paths_of(folder: Path, names: [Text], is_paired: Bool) -> List<Path> {
  if not is_paired { return names.map(name => path_of(folder, name)) }
  names.map(name => path_of(folder, "{name}_R1")) + names.map(name => path_of(folder, "{name}_R2"))
}

fn path_of(folder: Path, name: Str) -> Path { "{folder}/{name}.fastq" }

fn PileFiles.place_of(self, mate: Mate, pile: Size) -> Int {
  if mate is :read1 { pile } else { @pile_count + pile }
}

// On a disk that takes two names to be the same, this fails instead of mixing two samples.
pub fn PileFiles.create(folder: Path, names: [Text], is_paired: Bool, max_open: Size) -> PileFiles {
  claim if succeeds {
    identical(result.paths, paths_of(folder, names, is_paired)) and result.pile_count == names.size
  }

  paths = paths_of(folder, names, is_paired)
  var open = List<io.File>()
  for at, path in paths {
    invariant open.size == min(at, max_open)

    file = io.create_new(path, replacing: none)
    if open.size < max_open { open.push(file) } else { file.close() }
  }

  PileFiles { folder, pile_count: names.size, paths, open }
}

pub fn PileFiles.write(self, mate: Mate, block: Block) {
  require block.pile < @pile_count, @place_of(mate, block.pile) < @paths.size
  claim if succeeds { io.File.write_at returned _ }
  claim before io.File.write_at(target, at, bytes) {
    target.name == @paths[@place_of(mate, block.pile)].display()
      and at == block.offset
      and bytes == block.bytes
  }

  place = @place_of(mate, block.pile)
  if @open.get(place) is some(file) { return file.write_at(block.offset, block.bytes) }
  file = io.open_to_write(@paths[place], create: false)
  file.write_at(block.offset, block.bytes)
  file.close()
}

pub fn PileFiles.sync(self) { io.sync_tree(@folder) }

pub fn PileFiles.close(take self) {
  for file in take @open { file.close() }
}

// How many files can stay open, with plenty left for the cores' own use.
pub fn spare_files() -> Size {
  :ok(limit, _) = Process.resource_limit(:files) else return 0
  max(limit / 2 - 8 * cores.count(), 0)
}
