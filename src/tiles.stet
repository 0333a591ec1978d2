// Matches many tags at once, with one tag in each lane of a vector.
//
// A tile of tags is turned sideways, so that a row holds the same letter of all of them. For each
// two neighboring rows, a table then holds every tag's mismatches against AA, AC, and so on to TT.
// Comparing the whole tile with a barcode of ten letters takes just five additions of those rows.
import ./matching { Match }
import ./panel { Panel }

const lanes = 128  // This timed faster than 64 or 256, with both AVX2 and AVX-512.
const bases = "ACGT"

// A lane keeps its nearest barcode's place in a byte, so the list is searched in blocks.
const block_size = 256

// This is more than any distance.
const far: u8 = 255

type Row = [u8; lanes]

// For each lane, the least and the next least distance, and the first barcode with the least.
data Nearest { least: Row, runner_up: Row, place: [Size; lanes] }

fn match_one_by_one(panel: Panel, tags: [u8], tolerance: u8) -> List<Match> {
  require tags.size % panel.length == 0, tolerance < far

  tags.chunks(panel.length).map(tag => matching.match_tag(panel, tag, tolerance))
}

// The tags come one after another, each as long as the panel's barcodes.
pub fn match_tags(panel: Panel, tags: [u8], tolerance: u8) -> List<Match> {
  require tags.size % panel.length == 0, tolerance < far
  tested claim same as match_one_by_one

  steps = steps_of(panel)
  step_count = panel.length.ceil_div(2)

  // An odd length is padded with an A, both here and in the steps.
  var letters = List.filled(2 * step_count, [u8('A'); lanes])
  var table = List.filled(16 * step_count, [u8(0); lanes])
  var matches = List<Match>()
  matches.reserve(tags.size / panel.length)
  for tile in tags.chunks(lanes * panel.length) {
    turn_sideways(tile, edit letters[..panel.length])
    fill_table(letters, edit table)
    nearest = search(table, steps, step_count)

    // In a short last tile, the other lanes still hold earlier tags, and are ignored.
    for lane in 0..tile.size / panel.length {
      matches.push(
        if nearest.least[lane] > tolerance {
          :unknown
        } else if nearest.least[lane] == nearest.runner_up[lane] {
          :tie
        } else {
          :found(nearest.place[lane])
        }
      )
    }
  }

  matches
}

// For each barcode in turn, the rows of the table that add up to its distance.
fn steps_of(panel: Panel) -> List<u16> {
  var steps = List<u16>()
  for each in panel.barcodes {
    for at in 0..each.size by 2 {
      next = if at + 1 < each.size { code_of(each[at + 1]) } else { code_of('A') }
      steps.push(u16(16 * (at / 2) + 4 * code_of(each[at]) + next))
    }
  }

  steps
}

fn code_of(letter: u8) -> Int {
  bases.find(letter) else panic("a barcode has only these letters")
}

fn turn_sideways(tile: [u8], edit letters: [Row]) {
  for lane in 0..tile.size / letters.size {
    tag = tile[lane * letters.size..][..letters.size]
    for at, letter in tag { letters[at][lane] = letter }
  }
}

simd fn fill_table(letters: [Row], edit table: [Row]) {
  require table.size == 8 * letters.size

  for step in 0..letters.size / 2 {
    (left, right) = (letters[2 * step], letters[2 * step + 1])
    for code in 0..16 {
      (a, b) = (bases[code / 4], bases[code % 4])
      var row = [u8(0); lanes]
      for k in 0..lanes { row[k] = u8(left[k] != a) + u8(right[k] != b) }
      table[16 * step + code] = row
    }
  }
}

simd fn search(table: [Row], steps: [u16], step_count: Size) -> Nearest {
  require step_count > 0

  var least = [far; lanes], runner_up = [far; lanes], place = [Size(0); lanes]
  barcode_count = steps.size / step_count
  for block in 0..barcode_count by block_size {
    least_before = least
    var offset = [u8(0); lanes]
    for i in 0..min(block_size, barcode_count - block) {
      var sum = [u8(0); lanes]
      for step in steps[(block + i) * step_count..][..step_count] {
        row = table[step]

        // This never wraps, since a sum is at most the barcode's length.
        for k in 0..lanes { sum[k] +%= row[k] }
      }

      for k in 0..lanes {
        offset[k] = if sum[k] < least[k] { u8(i) } else { offset[k] }
        runner_up[k] = min(runner_up[k], max(least[k], sum[k]))
        least[k] = min(least[k], sum[k])
      }
    }

    for k in 0..lanes {
      place[k] = if least[k] < least_before[k] { block + offset[k] } else { place[k] }
    }
  }

  Nearest { least, runner_up, place }
}
