import random
import ./barcode
import ./fixtures { random_letters, sheet_with }

fn random_panel(edit rng: random.Rng, length: Int, count: Int) -> Panel {
  barcodes = List.filled_by(count, _ => "{random_letters(edit rng, "ACGT", length)}+A")
  Panel(sheet_with(barcodes.join(" ")), :first)
}

// Each tag is one of the barcodes, with up to three letters misread or unreadable.
fn misread_tags(edit rng: random.Rng, panel: Panel, count: Int) -> List<u8> {
  var tags = List<u8>()
  for _ in 0..count {
    var tag = copy panel.barcodes[rng.below(panel.barcodes.size)].bytes
    for _ in 0..rng.below(4) { tag[rng.below(tag.size)] = "ACGTN."[rng.below(6)] }
    tags.extend(tag)
  }

  tags
}

fn match_tags(panel: Panel, tags: [u8], tolerance: u8) -> List<Match> {
  Matcher(panel).match_tags(tags, tolerance)
}

fn match_one_by_one(panel: Panel, tags: [u8], tolerance: u8) -> List<Match> {
  Matcher(panel).match_one_by_one(tags, tolerance)
}

type Small = Int where 1 <= it <= 12
type TagCount = Int where 0 <= it <= 2 * lanes + 1

test "tiles agree with the plain rule" (seed: u32, length: Small, count: Small, tags: TagCount) {
  var rng = random.new(seed)
  panel = random_panel(edit rng, length, count)
  misread = misread_tags(edit rng, panel, tags)
  tolerance = u8(rng.below(length + 1))
  expect match_tags(panel, misread, tolerance) == match_one_by_one(panel, misread, tolerance)
}

test "a winner or a tie is found anywhere in a long list of barcodes" {
  var rng = random.new(1)
  panel = random_panel(edit rng, 7, 552)
  tags = misread_tags(edit rng, panel, 300)
  matches = match_tags(panel, tags, 2)
  expect matches == match_one_by_one(panel, tags, 2)
  expect matches.has(:tie) and matches.any(each => each is :found(i) and i >= 512)

  // A place is worked out a bit at a time, so try some that are next to a power of two.
  for i in [0, 255, 256, 511, panel.barcodes.size - 1] {
    expect match_tags(panel, panel.barcodes[i], 2) == [:found(i)]
  }
}

test "the longest barcode's distance fits in a lane" {
  var rng = random.new(2)
  unreadable = "N".repeat(barcode.max_length)
  one = random_panel(edit rng, barcode.max_length, 1)
  expect match_tags(one, unreadable, 253) == [:unknown]
  expect match_tags(one, unreadable, 254) == [:found(0)]
  expect match_tags(random_panel(edit rng, barcode.max_length, 2), unreadable, 254) == [:tie]
}
