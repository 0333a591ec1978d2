// Which samples can share a run.
import ./barcode { Barcode, distance }
import ./sheet { Sample, Sheet, Side, has_same_lengths }

// How many misread letters are allowed in each of a read's tags.
pub data Tolerance { first: u8, second: u8 }

pub fn Tolerance.of_side(self, side: Side) -> u8 {
  if side is :first { @first } else { @second }
}

pub type Clash = same_pair | too_close(Side)

// Says why two samples can't share a run, if they can't. Each tag has to be recognized by itself,
// or a swap couldn't be seen, so one distant barcode doesn't make up for a close one.
pub fn clash(a: Sample, b: Sample, tolerance: Tolerance) -> Clash? {
  require has_same_lengths(a, b)

  if a.first == b.first and a.second == b.second { return :same_pair }
  if are_too_close(a.first, b.first, tolerance.first) { return :too_close(:first) }
  if are_too_close(a.second, b.second, tolerance.second) { return :too_close(:second) }
  none
}

fn are_too_close(a: Barcode, b: Barcode, tolerance: Int) -> Bool {
  require a.size == b.size

  a != b and distance(a, b) <= 2 * tolerance
}

spec fn fits(first_tag: [u8], second_tag: [u8], sample: Sample, tolerance: Tolerance) -> Bool {
  first_tag.size == sample.first.size
    and second_tag.size == sample.second.size
    and distance(first_tag, sample.first) <= tolerance.first
    and distance(second_tag, sample.second) <= tolerance.second
}

// If two samples don't clash, no read could have come from either of them.
pub proof fn can_be_told_apart(
  a: Sample,
  b: Sample,
  tolerance: Tolerance,
  first_tag: [u8],
  second_tag: [u8],
) {
  require has_same_lengths(a, b), clash(a, b, tolerance) is none
  claim not (fits(first_tag, second_tag, a, tolerance)
    and fits(first_tag, second_tag, b, tolerance))

  barcode.triangle(first_tag, a.first, b.first, a.first.size)
  barcode.triangle(second_tag, a.second, b.second, a.second.size)
}

// Two samples, by their places in the sheet.
pub data ClashingPair { a: Size, b: Size, clash: Clash }

pub data Clashes { count: Int, examples: List<ClashingPair> }

pub const max_examples = 50

// Counts the pairs that clash, and keeps the first few, since there can be millions.
pub fn find_clashes(sheet: Sheet, tolerance: Tolerance) -> Clashes {
  claim (result.count == 0) == can_all_share(sheet, tolerance)

  var count: Size = 0, examples = List<ClashingPair>()
  for b in 0..sheet.samples.size {
    spec earlier = count
    for a in 0..b {
      invariant (count == earlier) == every i in 0..a { can_share(sheet, tolerance, i, b) }

      reason = clash(sheet.samples[a], sheet.samples[b], tolerance) else continue
      count += 1
      if examples.size < max_examples { examples.push(ClashingPair { a, b, clash: reason }) }
    }
  }

  Clashes { count, examples }
}

// Returns a run for each sample, numbered from 0. Each goes in the first run where it clashes with
// nothing, which doesn't always give the fewest runs.
pub fn plan_runs(sheet: Sheet, tolerance: Tolerance) -> List<Size> {
  claim result.size == sheet.samples.size
  claim keeps_clashes_apart(sheet, tolerance, result)

  var runs = List<Size>()
  for at in 0..sheet.samples.size {
    invariant runs.size == at and keeps_clashes_apart(sheet, tolerance, runs)

    runs.push(first_open_run(sheet, tolerance, runs))
  }

  runs
}

spec fn keeps_clashes_apart(sheet: Sheet, tolerance: Tolerance, runs: [Size]) -> Bool {
  runs.size <= sheet.samples.size and every b in 0..runs.size {
    every a in 0..b {
      if runs[a] == runs[b] { can_share(sheet, tolerance, a, b) }
    }
  }
}

// Chooses a run for the next sample, given the runs of those before it.
fn first_open_run(sheet: Sheet, tolerance: Tolerance, runs: [Size]) -> Size {
  require runs.size < sheet.samples.size
  claim every a, run in runs {
    if run == result { can_share(sheet, tolerance, a, runs.size) }
  }

  var closed = Set<Size>()
  for earlier, run in runs {
    invariant every a in 0..earlier {
      closed.has(runs[a]) or can_share(sheet, tolerance, a, runs.size)
    }

    if clash(sheet.samples[earlier], sheet.samples[runs.size], tolerance) is not none {
      closed.add(run)
    }
  }

  var run: Size = 0
  while closed.has(run) { run += 1 }
  run
}

pub spec fn can_all_share(sheet: Sheet, tolerance: Tolerance) -> Bool {
  every b in 0..sheet.samples.size {
    every a in 0..b { can_share(sheet, tolerance, a, b) }
  }
}

pub spec fn can_share(sheet: Sheet, tolerance: Tolerance, a: Int, b: Int) -> Bool {
  0 <= a < b < sheet.samples.size and clash(sheet.samples[a], sheet.samples[b], tolerance) is none
}

// Counts the samples whose pair of barcodes can be made by a swap between two others.
pub fn count_open_to_swaps(sheet: Sheet) -> Size {
  sheet.samples.count(own => {
    sheet.samples.any(other => other.first == own.first and other.second != own.second)
      and sheet.samples.any(other => other.second == own.second and other.first != own.first)
  })
}
