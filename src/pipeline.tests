// Compares whole runs with a plain version, which is written from the spec and shares no code with
// the program.
import io
import random
import system { FakeDisk }
import ./fixtures { random_letters, record, sheet_with }
import ./gzip_helpers { gzipped }
import ./input { Input }
import ./sharing { Tolerance }
import ./sheet { Side }

with Fs, Disk, FileInfo, FileControl = FakeDisk.new()

type Place = sample(Int) | rescued(Int) | swap | undecided

fn Place.pile(self) -> Text {
  if self is :sample(at) | :rescued(at) { "s{at}" } else { "undecided" }
}

// The barcode that's strictly nearest to the tag, if it's near enough.
fn plain_barcode(tag: Str, barcodes: [Text], tolerance: Int) -> Text? {
  for allowed in 0..=tolerance {
    near = Set.of(barcodes.filter(each => {
      var wrong = 0
      for at, letter in each.bytes {
        if tag.upper_ascii().get(at) != letter { wrong += 1 }
      }

      wrong <= allowed
    })).keys()

    if near.size > 1 { return none }
    if near.size == 1 { return near[0] }
  }

  none
}

fn plain_place(tags: (Text, Text), samples: [(Text, Text)], tolerance: (Int, Int)) -> Place {
  first = plain_barcode(tags.0, samples.map(each => each.0), tolerance.0) else return :undecided
  second = plain_barcode(tags.1, samples.map(each => each.1), tolerance.1) else return :undecided
  at = samples.find((first, second)) else return :swap
  if samples.count(each => each == (first, second)) > 1 { :undecided } else { :sample(at) }
}

// Swaps and ties stay undecided, so the other tag mustn't be near any barcode.
fn plain_rescue(
  tags: (Text, Text),
  samples: [(Text, Text)],
  tolerance: (Int, Int),
  rescue: Side?,
) -> Int? {
  if (try rescue) is :second {
    turned = samples.map(each => (each.1, each.0))
    return plain_rescue((tags.1, tags.0), turned, (tolerance.1, tolerance.0), :first)
  }

  good = try plain_barcode(tags.0, samples.map(each => each.0), tolerance.0)
  if samples.count(each => each.0 == good) > 1 { return none }
  if samples.any(each => plain_barcode(tags.1, [each.1], tolerance.1) is not none) { return none }
  samples.find_where(each => each.0 == good)
}

fn misread(edit rng: random.Rng, barcode: Str) -> Text {
  var tag = ""
  for c in barcode.chars {
    if rng.below(6) == 0 {
      tag.add(random_letters(edit rng, "ACGTN.g", 1))
    } else {
      tag.push_char(c)
    }
  }

  match rng.below(10) {
    0 => tag.first_bytes(tag.size - 1)
    1 => "{tag}AT"
    else => tag
  }
}

// What a run judges its reads by.
data Setup { samples: List<(Text, Text)>, tolerance: (Int, Int) = (0, 0), rescue: Side? = none }

// Barcodes this short often clash, so the runs have ties, shared barcodes and repeated samples.
fn any_setup(edit rng: random.Rng, sample_count: Size, rescue: Side?) -> Setup {
  lengths = (1 + rng.below(6), 1 + rng.below(6))
  tolerance = (rng.below((lengths.0 + 1) / 2), rng.below((lengths.1 + 1) / 2))
  samples = List.filled_by(sample_count, _ => {
    (random_letters(edit rng, "ACGT", lengths.0), random_letters(edit rng, "ACGT", lengths.1))
  })

  Setup { samples, tolerance, rescue }
}

// They're usually one sample's, and sometimes two samples'.
fn Setup.any_barcodes(self, edit rng: random.Rng) -> (Text, Text) {
  source = rng.below(@samples.size)
  partner = if rng.below(4) == 0 { rng.below(@samples.size) } else { source }
  (@samples[source].0, @samples[partner].1)
}

fn Setup.expected_place(self, tags: (Text, Text)) -> Place {
  place = plain_place(tags, @samples, @tolerance)
  if place is :undecided and plain_rescue(tags, @samples, @tolerance, @rescue) is some(at) {
    return :rescued(at)
  }

  place
}

// Sorts the file "in", with the file "mates" if the lane is paired, into the folder "out".
fn Setup.sort(self, is_paired: Bool, inside: Places?, sizes: Sizes) -> Findings {
  plate = sheet_with(@samples.map(each => "{each.0}+{each.1}").join(" "))
  tolerance = Tolerance { first: u8(@tolerance.0), second: u8(@tolerance.1) }
  sorter = Classifier(plate, tolerance, @rescue)
  io.make_folders("out")
  read2: Input? = if is_paired { input.open("mates", "mates") } else { none }
  sort_reads(plate, sorter, inside, Lane { read1: input.open("in", "in"), read2 }, "out", sizes)
}

fn small_sizes(chunk_bytes: Size) -> Sizes {
  Sizes {
    segment_bytes: 40,
    chunk_bytes,
    block_bytes: 16,
    max_open_files: 1,
    bytes_per_sync: 1,
    workers: 3,
  }
}

fn save_reads(path: Path, reads: Str, is_gzipped: Bool) {
  io.save(path, if is_gzipped { gzipped(reads) } else { reads.bytes })
}

type Few = Int where 1 <= it <= 6
type ChunkBytes = Int where 1 <= it <= 10_000

// Barcodes this short often clash, so the runs have ties, shared barcodes and repeated pairs.
test "every read lands where the plain version puts it" (
  seed: u32,
  sample_count: Few,
  read_count: u8,
  rescue: Side?,
  is_gzipped: Bool,
  segment_bytes: ChunkBytes,
  chunk_bytes: ChunkBytes,
  block_bytes: ChunkBytes,
  max_open_files: Few,
  bytes_per_sync: ChunkBytes,
  workers: Few,
) {
  var rng = random.new(seed)
  setup = any_setup(edit rng, sample_count, rescue)
  var reads = "", expected = Map<Text, Text>(), places = List<Place>()
  for id in 0..read_count {
    (first, second) = setup.any_barcodes(edit rng)
    tags = (misread(edit rng, first), misread(edit rng, second))
    size = rng.below(5)
    lines = [
      "@r{id} 1:N:0:{tags.0}+{tags.1}",
      random_letters(edit rng, "ACGT", size),
      "+",
      random_letters(edit rng, "@+I", size),
      "",
    ]
    text = lines.join(if rng.below(8) == 0 { "\r\n" } else { "\n" })

    place = setup.expected_place(tags)
    expected.get_or_insert(place.pile(), "").add(text)
    places.push(place)
    reads.add(text)
  }

  save_reads("in", reads, is_gzipped)
  found = setup.sort(is_paired: false, inside: none, sizes: Sizes {
    segment_bytes,
    chunk_bytes,
    block_bytes,
    max_open_files,
    bytes_per_sync,
    workers,
  })

  expect io.list_names("out").size == sample_count + 1
  expect io.read_text("out/undecided.fastq") == (expected.get("undecided") else "")
  for at in 0..sample_count {
    name = "s{at}"
    expect io.read_text("out/{name}.fastq") == (expected.get(name) else "")
    expect found.counts.by_sample[at] == places.count(place => place.pile() == name)
  }

  expect found.counts.total() == read_count
  expect found.counts.rescued.sum() == places.count(place => place is :rescued(_))
  expect found.counts.swapped == places.count(place => place is :swap)
  expect found.swaps_by_barcodes.values().sum() == found.counts.swapped
}

// A read's letters, and for each, whether it's part of a tag.
type Marked = List<(Char, Bool)>

fn add_marked(edit marked: Marked, text: Str, is_tag: Bool) {
  for letter in text.chars { marked.push((letter, is_tag)) }
}

// Each quality says which position it came from.
fn record_of(header: Str, marked: Marked, ending: Str, keeps_tags: Bool) -> Text {
  var sequence = "", qualities = ""
  for at, (letter, is_tag) in marked {
    if is_tag and not keeps_tags { continue }
    sequence.push_char(letter)
    qualities.push_char(Char(u8(43 + at % 80)))
  }

  [header, sequence, "+x", qualities, ""].join(ending)
}

data Layout { first: Mate, second: Mate, is_second_earlier: Bool, gaps: (Few, Few) }

// Returns the start of both reads, with the tags in them, and where those are.
fn lay_out(layout: Layout, tags: (Text, Text)) -> (List<Marked>, Places) {
  var reads: List<Marked> = [[], []], found = List<places.Place>()
  var order: List<(Mate, Text, Int)> = [
    (layout.first, tags.0, layout.gaps.0),
    (layout.second, tags.1, layout.gaps.1),
  ]
  if layout.is_second_earlier { order.reverse() }
  for (mate, tag, gap) in order {
    add_marked(edit reads[Int(mate)], "T".repeat(gap - 1), false)
    found.push(places.Place { mate, start: reads[Int(mate)].size, length: tag.size })
    add_marked(edit reads[Int(mate)], tag, true)
  }

  if layout.is_second_earlier { found.reverse() }
  (reads, Places.of(found[0], found[1]) else panic("one comes after the other"))
}

fn misread_in_place(edit rng: random.Rng, barcode: Str) -> Text {
  "{misread(edit rng, barcode)}N".first_bytes(barcode.size)
}

// With no layout, the tags are in the headers.
test "every pair lands where the plain version puts it, and loses only its tags" (
  seed: u32,
  sample_count: Few,
  pair_count: u8,
  layout: Layout?,
  rescue: Side?,
  is_gzipped: (Bool, Bool),
  chunk_bytes: ChunkBytes,
  max_open_files: Few,
  workers: Few,
) {
  var rng = random.new(seed)
  setup = any_setup(edit rng, sample_count, rescue)
  var files: List<Text> = ["", ""], expected = Map<Text, Text>(), too_short = 0, rescued = 0
  for id in 0..pair_count {
    (first, second) = setup.any_barcodes(edit rng)
    tags = (misread_in_place(edit rng, first), misread_in_place(edit rng, second))
    var reads: List<Marked> = if layout is some(inside) {
      lay_out(inside, tags).0
    } else {
      [[], []]
    }

    is_short = rng.below(8) == 0 and reads[rng.below(2)].pop() is not none
    place = if is_short { Place.undecided } else { setup.expected_place(tags) }
    rescued += Int(place is :rescued(_))
    too_short += Int(is_short)
    for at, edit marked in reads {
      if not is_short {
        add_marked(edit marked, random_letters(edit rng, "ACGT", rng.below(3 + 40 * at)), false)
      }

      in_header = if layout is none { "{tags.0}+{tags.1}" } else { "{setup.samples[0].0}+{at}" }
      (header, ending) =
        ("@r{id}/{at + 1} N:0:{in_header}", if rng.below(8) == 0 { "\r\n" } else { "\n" })
      files[at].add(record_of(header, marked, ending, true))
      saved = record_of(header, marked, ending, place is :swap | :undecided)
      expected.get_or_insert("{place.pile()}_R{at + 1}.fastq", "").add(saved)
    }
  }

  save_reads("in", files[0], is_gzipped.0)
  save_reads("mates", files[1], is_gzipped.1)
  inside = layout.map(given => lay_out(given, setup.samples[0]).1)
  sizes = Sizes {
    ..small_sizes(chunk_bytes),
    block_bytes: 256,
    bytes_per_sync: 4096,
    max_open_files,
    workers,
  }

  found = setup.sort(is_paired: true, inside: inside, sizes: sizes)

  names = io.list_names("out")
  expect names.size == 2 * (sample_count + 1) and expected.all((name, _) => names.has(name))
  for name in names {
    expect io.read_text("out/{name}") == (expected.get(name) else "")
  }

  expect found.counts.total() == pair_count and found.counts.untagged == too_short
  expect found.counts.rescued.sum() == rescued
}

fn sort_two_samples(is_paired: Bool, chunk_bytes: Size) -> Findings {
  Setup { samples: [("AA", "CC"), ("GG", "TT")] }.sort(is_paired, none, small_sizes(chunk_bytes))
}

fn first_fault(is_paired: Bool, chunk_bytes: Size) -> Fault? {
  _ = sort_two_samples(is_paired, chunk_bytes) catch Fault(fault) { return fault }
  none
}

test "wherever the chunks end, the first damage is the one reported" {
  good = record("r:AA+CC", "A")
  io.save("in", "{good}{good}@r\nA\n-\nI\n{good}>r\n")
  expect first_fault(is_paired: false, chunk_bytes: each(1..40))
    == :damaged(:read1, fastq.Damaged { line: 11, problem: :no_plus })
}

test "wherever the chunks end, blank lines may only come last" {
  (good, after) = (record("r:AA+CC", "A"), each("", "@r\n", record("r:GG+TT", "A")))
  io.save("in", "{good}{"\n".repeat(8)}{after}")
  damage = fastq.Damaged { line: 5, problem: :no_header }
  expect first_fault(is_paired: false, chunk_bytes: each(1..40))
    == if after == "" { none } else { Fault.damaged(:read1, damage) }
}

fn try_to_sort(is_paired: Bool, chunk_bytes: Size) -> Findings? {
  sort_two_samples(is_paired, chunk_bytes) catch _ { return none }
}

test "in any order of the cores, and whatever fails, a run that succeeds has every read" {
  set_time_limit(120s)
  (a, b, other) = (record("r:AA+CC", "A"), record("r:GG+TT", "A"), record("r:AA+TT", "A"))
  save_reads("in", "{a}{b}{other}{b}{a}", each(false, true))
  found = simulate(() => try_to_sort(is_paired: false, chunk_bytes: 20)) else return

  expect found.counts.by_sample == [2, 2] and found.counts.swapped == 1
  expect ["s0", "s1", "undecided"].map(name => io.read_text("out/{name}.fastq"))
    == [a + a, b + b, other]
}

test "in any order of the cores, and whatever fails, a run that succeeds has every pair" {
  set_time_limit(120s)
  tags = ["AA+CC", "GG+TT", "AA+TT", "AA+CC"]
  reads = tags.map(each => record("r:{each}", "A"))
  mates = tags.map(each => record("r:{each}", "GGGGG"))
  save_reads("in", reads.join(""), each(false, true))
  save_reads("mates", mates.join(""), true)
  found = simulate(() => try_to_sort(is_paired: true, chunk_bytes: 30)) else return

  expect found.counts.by_sample == [2, 1] and found.counts.swapped == 1
  for (end, given) in [("R1", reads), ("R2", mates)] {
    expect ["s0", "s1", "undecided"].map(name => io.read_text("out/{name}_{end}.fastq"))
      == [given[0] + given[3], given[1], given[2]]
  }
}

type Flaw = other_name | other_tags | ended | ended_with_blanks | blank_lines | no_plus

// The file has five reads, and the flaw is at the one numbered `pair`.
fn flawed(letters: Str, pair: Int, flaw: Flaw) -> Text {
  var text = ""
  for number in 1..=5 {
    sound = record("r{number} :AA+CC", letters)
    text.add(
      if number != pair {
        sound
      } else {
        match flaw {
          :other_name => sound.replace("@r", "@{letters}")
          :other_tags => sound.replace("+CC", "+{letters}")
          :ended => return text
          :ended_with_blanks => return text + "\n".repeat(50)
          :blank_lines => "\n".repeat(50) + sound
          :no_plus => sound.replace("\n+", "\n-")
        }
      }
    )
  }

  text
}

type Early = Int where 1 <= it <= 4
type SmallChunk = Int where 1 <= it <= 300

test "wherever the chunks end, the first pair with a fault is the one reported" (
  mate: Mate,
  pair: Early,
  flaw: Flaw,
  later_flaw: Flaw,
  is_gzipped: (Bool, Bool),
  chunk_bytes: SmallChunk,
) {
  (own, other) = (flawed("A", pair, flaw), flawed("GGGGGGGGG", pair + 1, later_flaw))
  save_reads("in", if mate is :read1 { own } else { other }, is_gzipped.0)
  save_reads("mates", if mate is :read1 { other } else { own }, is_gzipped.1)

  good = "@r{pair} :AA+CC"
  bad = if flaw is :other_name { "@A{pair} :AA+CC" } else { "@r{pair} :AA+A" }
  expected: Fault = match flaw {
    :other_name | :other_tags => if mate is :read1 {
      :not_mates(pair, bad, good)
    } else {
      :not_mates(pair, good, bad)
    }
    :ended | :ended_with_blanks => :ended(mate, pair)
    :blank_lines => :damaged(mate, fastq.Damaged { line: 4 * pair - 3, problem: :no_header })
    :no_plus => :damaged(mate, fastq.Damaged { line: 4 * pair - 1, problem: :no_plus })
  }

  expect first_fault(is_paired: true, chunk_bytes: chunk_bytes) == expected
}
