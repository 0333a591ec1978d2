import random
import ./batch
import ./fastq
import ./fixtures { reads_with, repeated_reads, sheet_with }
import ./lockstep { Chunks }
import ./sharing { Tolerance }

// The reverse of s1's second barcode is one letter from s0's, and s2 and s3 have the same barcodes.
fn suspects(reads: [(Str, Int)]) -> List<Suspect> {
  plate = sheet_with("AAACC+ACCCG CGCTA+TCCCA GTGAG+GGATT GTGAG+GGATT")
  suspects_in(plate, Tolerance { first: 1, second: 1 }, repeated_reads(reads))
}

fn judged(classifier: Classifier, text: Str) -> batch.Batch {
  batch.judge(classifier, none, Chunks { read1: fastq.Chunk.of(text) })
}

fn suspects_in(plate: Sheet, tolerance: Tolerance, text: Str) -> List<Suspect> {
  classifier = Classifier(plate, tolerance)
  var run = Findings(classifier)
  run.add(judged(classifier, text))
  find_suspects(plate, classifier, run)
}

fn only(sample: Size, first: Flip, second: Flip, reads: Int) -> List<Suspect> {
  [Suspect { sample, first, second, reads }]
}

test "either barcode may be reversed, or reverse-complemented" {
  expect suspects([("AAACC+CGGGT", 10)]) == only(0, :as_entered, :reverse_complement, 10)
  expect suspects([("CCAAA+ACCCG", 10)]) == only(0, :reversed, :as_entered, 10)
  expect suspects([("GGTTT+CGGGT", 12), ("CCAAA+ACCCG", 11)])
    == only(0, :reverse_complement, :reverse_complement, 12)
}

test "it takes ten reads, and more than the sample got" {
  expect suspects([("AAACC+CGGGT", 9)]) == []
  expect suspects([("AAACC+CGGGT", 20), ("AAACC+ACCCG", 20)]) == []
  expect suspects([("AAACC+CGGGT", 21), ("AAACC+ACCCG", 20)]).size == 1
}

test "a backward barcode that looks like a swap is found, but ordinary swaps aren't mistaken for one" {
  expect suspects([("CGCTA+ACCCT", 10)]) == only(1, :as_entered, :reversed, 10)
  expect suspects([("CGCTA+ACCCG", 10), ("AAACC+ACCCG", 5000)]) == []
}

test "misread tags only count if they come near a sample's share, or exact ones are enough" {
  others = ("CGCTA+TCCCA", 8000)
  expect suspects([others, ("AANCC+CGGGT", 19)]) == []
  expect suspects([others, ("AANCC+CGGGT", 20)]) == only(0, :as_entered, :reverse_complement, 20)
  expect suspects([others, ("AANCC+CGGGT", 5), ("AAACC+CGGGT", 10)])
    == only(0, :as_entered, :reverse_complement, 15)
}

test "samples that tie with each other aren't called backward" {
  expect suspects([("GTGAG+GGATT", 50)]) == []
}

test "a backward barcode is found even if one letter is unreadable in every read" {
  expect suspects([("AANCC+CGGGT", 50)]) == only(0, :as_entered, :reverse_complement, 50)
}

// Up to `count` letters are wrong or unreadable, or else the last is missing.
fn misread(edit rng: random.Rng, letters: Str, count: Int) -> Text {
  if rng.below(10) == 0 { return letters.first_bytes(letters.size - 1) }
  var tag = copy letters.bytes
  for _ in 0..count { tag[rng.below(tag.size)] = "ACGTN"[rng.below(5)] }
  tag.utf8_lossy()
}

type Allowed = u8 where it <= 2

test "the report gives the mend, and just the reads that it would bring the sample" (
  seed: u32,
  first: Flip,
  second: Flip,
  allowed: Allowed,
) {
  // However they're flipped, these barcodes are at least eight letters apart.
  (real_first, real_second) = ("TTAATGGCGGGA", "GGGGCAGTGATG")
  other = "CCGTTGCCAACC+TAGAGCATAGTA"
  mended = sheet_with("{other} {real_first}+{real_second}")
  entered = sheet_with("{other} {first.apply(real_first)}+{second.apply(real_second)}")

  var rng = random.new(seed), text = ""
  for _ in 0..rng.below(100) {
    source = mended.samples[rng.below(2)]
    tags = [source.first, source.second].map(letters => misread(edit rng, letters, rng.below(4)))
    text.add(reads_with(tags.join("+")))
  }

  tolerance = Tolerance { first: allowed, second: allowed }
  gained = judged(Classifier(mended, tolerance), text).counts.by_sample[1]

  is_backward = first is not :as_entered or second is not :as_entered
  expect suspects_in(entered, tolerance, text)
    == if is_backward and gained >= 10 { only(1, first, second, gained) } else { [] }
}

test "a flip that fits exactly comes before one that's only near a larger sample's reads" {
  plate = sheet_with("AAACC+ACCCG AAACC+TGGGA")
  text = repeated_reads([("AAACC+CGGGT", 50), ("AAACC+TCCCA", 20)])
  expect suspects_in(plate, Tolerance { first: 1, second: 1 }, text)
    == only(0, :as_entered, :reverse_complement, 50) + only(1, :as_entered, :reverse_complement, 20)
}

data Lane { plate: Sheet, tolerance: Tolerance, tags: List<(Text, Text)>, untagged: Int }

fn any_flip(edit rng: random.Rng, letters: Str) -> Text { Flip.all[rng.below(3)].apply(letters) }

// It's often an earlier barcode of the column, a flip of one, or a letter away from either.
fn any_barcode(edit rng: random.Rng, earlier: [Text], length: Int) -> Text {
  var letters = List.filled_by(length, _ => "ACGT"[rng.below(4)])
  if not earlier.is_empty() and rng.below(2) == 0 {
    letters = any_flip(edit rng, earlier[rng.below(earlier.size)]).into_bytes()
    if rng.below(3) > 0 { letters[rng.below(length)] = "ACGT"[rng.below(4)] }
  }

  letters.utf8_lossy()
}

fn any_tag(edit rng: random.Rng, entered: Str) -> Text {
  letters = if rng.below(2) == 0 { any_flip(edit rng, entered) } else { "{entered}" }
  misread(edit rng, letters, rng.below(5) / 2)
}

// The samples may clash, as with --force. Their reads may be flipped, swapped and misread.
fn any_lane(seed: Int) -> Lane {
  var rng = random.new(seed), firsts = List<Text>(), seconds = List<Text>()
  lengths = (5 + rng.below(3), 5 + rng.below(3))
  for _ in 0..1 + rng.below(5) {
    firsts.push(any_barcode(edit rng, firsts, lengths.0))
    seconds.push(any_barcode(edit rng, seconds, lengths.1))
  }

  plate = sheet_with(List.filled_by(firsts.size, at => "{firsts[at]}+{seconds[at]}").join(" "))
  var tags = List<(Text, Text)>()
  for _ in 0..rng.below(25) {
    source = rng.below(firsts.size)
    partner = if rng.below(4) == 0 { rng.below(firsts.size) } else { source }
    pair = (any_tag(edit rng, firsts[source]), any_tag(edit rng, seconds[partner]))
    tags.grow_by(1 + rng.below(14), pair)
  }

  rng.shuffle(edit tags)
  tolerance = Tolerance { first: u8(rng.below(3)), second: u8(rng.below(3)) }

  // The reads with no tags put 1% of an average sample's share on either side of ten.
  Lane { plate, tolerance, tags, untagged: rng.below(2000) * firsts.size }
}

fn Lane.suspects(self, rescue: Side?, capacity: u8, chunk_reads: Size) -> List<Suspect> {
  classifier = Classifier(@plate, @tolerance, rescue)
  var run = Findings(classifier, capacity)
  run.counts.untagged = @untagged
  for part in @tags.chunks(chunk_reads) {
    text = part.map(tags => reads_with("{tags.0}+{tags.1}")).join("")
    run.add(judged(classifier, text))
  }

  find_suspects(@plate, classifier, run)
}

test "a rescue never changes who's called backward, even if the tally overflows" {
  set_time_limit(120s)
  lane = any_lane(each(0..150))
  for capacity in [u8(8), 40] {
    plain = lane.suspects(none, capacity, 500)
    for rescue in Side.all { expect lane.suspects(rescue, capacity, 20) == plain }
  }
}

fn is_within(tag: Str, letters: Str, tolerance: Int) -> Bool {
  List.filled_by(letters.size, at => tag.get(at) != letters[at]).count(is_wrong => is_wrong)
    <= tolerance
}

// Every flip that the rules allow to be reported, from a look at each read in turn.
fn Lane.plain_suspects(self) -> List<Suspect> {
  text = @tags.map(tags => reads_with("{tags.0}+{tags.1}")).join("")
  verdicts = judged(Classifier(@plate, @tolerance), text).read1.verdicts
  share = (@tags.size + @untagged) / @plate.samples.size
  var allowed = List<Suspect>()
  for sample, entered in @plate.samples {
    needed = max(10, verdicts.count(verdict => verdict == :sample(sample)) + 1)
    for first in Flip.all {
      for second in Flip.all {
        flipped = (first.apply(entered.first), second.apply(entered.second))
        if flipped.0 == entered.first and flipped.1 == entered.second { continue }
        var reads = 0, beyond_doubt = 0
        for at, tags in @tags {
          if verdicts[at] is :sample(_) { continue }
          reads += Int(
            is_within(tags.0, flipped.0, @tolerance.first)
              and is_within(tags.1, flipped.1, @tolerance.second)
          )
          beyond_doubt += Int(tags == flipped and verdicts[at] is not :swap(_))
        }

        if beyond_doubt >= needed or (reads >= needed and reads >= share / 100) {
          allowed.push(Suspect { sample, first, second, reads })
        }
      }
    }
  }

  allowed
}

test "a sample is reported exactly when enough undecided reads fit a flip, and with just those" {
  set_time_limit(120s)
  lane = any_lane(each(0..300))
  (reported, allowed) = (lane.suspects(none, 255, 50), lane.plain_suspects())
  expect reported.all(suspect => allowed.has(suspect))
  expect reported.map(suspect => suspect.sample) == Set.of(allowed.map(one => one.sample)).keys()
}
