// The rule that matches one tag to a barcode, written plainly.
import ./barcode { distance }
import ./panel { Panel }

// `found` holds the barcode's place in its panel.
pub type Match = found(Size) | tie | unknown

// Whether barcode i is within the tolerance, and nearer to the tag than every other.
pub spec fn is_sole_nearest(panel: Panel, tag: [u8], tolerance: Int, i: Int) -> Bool {
  tag.size == panel.length
    and 0 <= i < panel.barcodes.size
    and distance(tag, panel.barcodes[i]) <= tolerance
    and every j in 0..panel.barcodes.size {
      j == i or distance(tag, panel.barcodes[i]) < distance(tag, panel.barcodes[j])
    }
}

pub fn match_tag(panel: Panel, tag: [u8], tolerance: u8) -> Match {
  require tag.size == panel.length
  claim never panics
  claim terminates
  claim if result is :found(i) { is_sole_nearest(panel, tag, tolerance, i) }
  claim every i in 0..panel.barcodes.size {
    if is_sole_nearest(panel, tag, tolerance, i) { result is :found(found) and found == i }
  }

  claim (result is :unknown) == every each in panel.barcodes { distance(tag, each) > tolerance }

  var answer = Match.unknown, least = Int(tolerance) + 1
  spec var nearest = 0
  spec var rival = 0
  for at, each in panel.barcodes {
    invariant every j in 0..at { least <= distance(tag, panel.barcodes[j]) }
    invariant match answer {
      :unknown => least == tolerance + 1
      :found(i) => least <= tolerance
        and i < at
        and i == nearest
        and distance(tag, panel.barcodes[i]) == least
        and every j in 0..at { j == i or least < distance(tag, panel.barcodes[j]) }
      :tie => least <= tolerance
        and 0 <= nearest < rival < at
        and distance(tag, panel.barcodes[nearest]) == least
        and distance(tag, panel.barcodes[rival]) == least
    }

    mismatches = distance(tag, each)
    if mismatches < least {
      (answer, least) = (:found(at), mismatches)
      spec nearest = at
    } else if mismatches == least and answer is not :unknown {
      answer = :tie
      spec rival = at
    }
  }

  answer
}

// At a safe tolerance, a tag with no more misread letters than that finds its own barcode.
pub proof fn misread_tag_finds_its_barcode(panel: Panel, own: Size, tag: [u8], tolerance: u8) {
  require own < panel.barcodes.size, tag.size == panel.length
  require tolerance <= panel.safe_tolerance(), distance(tag, panel.barcodes[own]) <= tolerance
  claim match_tag(panel, tag, tolerance) == :found(own)

  prove every j in 0..panel.barcodes.size {
    j == own or distance(tag, panel.barcodes[j]) > tolerance
  } by {
    barcode.triangle(tag, panel.barcodes[own], panel.barcodes[j], tag.size)
    barcode.triangle(tag, panel.barcodes[j], panel.barcodes[own], tag.size)
  }
}

// Losing a letter never brings a tag nearer to any barcode.
pub proof fn unreadable_letter_never_helps(tag: [u8], each: barcode.Barcode, at: Size, letter: u8) {
  require tag.size == each.size, at < tag.size, letter is not 'A' | 'C' | 'G' | 'T'
  claim distance(tag.with_item_at(at, letter), each)
    == distance(tag, each) + Int(tag[at] == each[at])
}

pub proof fn unreadable_tag_is_unknown(panel: Panel, tag: [u8], tolerance: u8) {
  require tolerance < tag.size == panel.length, every letter in tag { letter == 'N' }
  claim match_tag(panel, tag, tolerance) is :unknown
}
