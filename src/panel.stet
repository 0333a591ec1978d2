// One column's barcodes, and how many misread letters they can tolerate.
import ./barcode { Barcode, Length, distance }
import ./rules
import ./sheet { Sheet, Side }

// The different barcodes of one column. Samples may share a barcode, but it's only here once.
pub type Panel { pub readonly length: Length, pub readonly barcodes: List<Barcode> }
  claim every each in @barcodes { each.size == @length }
  claim every j in 0..@barcodes.size {
    every i in 0..j { @barcodes[i] != @barcodes[j] }
  }

pub spec fn Panel.is_column_of(self, sheet: Sheet, side: Side) -> Bool {
  @length == sheet.length(side)
    and (every sample in sheet.samples { @barcodes.has(sample.barcode(side)) })
    and every each in @barcodes {
      any sample in sheet.samples { sample.barcode(side) == each }
    }
}

pub fn Panel.new(sheet: Sheet, side: Side) -> Panel {
  claim result.is_column_of(sheet, side)

  var barcodes = List<Barcode>()
  for sample in sheet.samples { barcodes.push_unique(sample.barcode(side)) }
  Panel { length: sheet.length(side), barcodes }
}

pub fn Panel.place_of(self, wanted: Barcode) -> Size {
  require @barcodes.has(wanted)
  claim @barcodes.get(result) == wanted

  @barcodes.find(wanted) else panic("the panel has this barcode")
}

pub fn Panel.places_within(self, tag: [u8], tolerance: Int) -> List<Size> {
  require tag.size == @length

  var places = List<Size>()
  for place, each in @barcodes {
    if distance(tag, each) <= tolerance { places.push(place) }
  }

  places
}

// Two barcodes, by their places in a panel.
pub data Closest { a: Size, b: Size, distance: Size }

// Compares every barcode with every other. Returns none if there's only one.
pub fn Panel.closest(self) -> Closest? {
  claim (result is none) == (@barcodes.size < 2)
  claim if result is some(pair) {
    pair.a < pair.b < @barcodes.size
      and pair.distance == distance(@barcodes[pair.a], @barcodes[pair.b])
  }

  claim if result is some(pair) {
    every j in 0..@barcodes.size {
      every i in 0..j { pair.distance <= distance(@barcodes[i], @barcodes[j]) }
    }
  }

  if @barcodes.size < 2 { return none }
  var best = Closest { a: 0, b: 1, distance: distance(@barcodes[0], @barcodes[1]) }
  for b in 2..@barcodes.size {
    for a in 0..b {
      apart = distance(@barcodes[a], @barcodes[b])
      if apart < best.distance { best = Closest { a, b, distance: apart } }
    }
  }

  best
}

// A tolerance is safe if no tag can be that near two barcodes, and most of a tag has to be right.
// The second part only matters when there's a single barcode.
pub spec fn Panel.is_safe(self, tolerance: Int) -> Bool {
  2 * tolerance < @length and every j in 0..@barcodes.size {
    every i in 0..j { 2 * tolerance < distance(@barcodes[i], @barcodes[j]) }
  }
}

// The most misread letters that can safely be tolerated.
pub fn Panel.safe_tolerance(self) -> u8 {
  claim @is_safe(result) and not @is_safe(result + 1)

  apart = @closest()?.distance else @length
  u8((apart - 1) / 2)
}

// More than one letter may be safe among the listed samples, but a lane can hold others too.
pub fn default_tolerance_of(sheet: Sheet, side: Side) -> u8 {
  claim result == rules.default_tolerance(sheet, side) and rules.is_safe(sheet, side, result)

  column = Panel(sheet, side)

  // Either answer is safe for the panel exactly when it's safe for the sheet.
  proof safe_for_sheet(column, sheet, side, 1)
  proof safe_for_sheet(column, sheet, side, 0)
  min(column.safe_tolerance(), 1)
}

proof fn safe_for_sheet(column: Panel, sheet: Sheet, side: Side, tolerance: Int) {
  require column.is_column_of(sheet, side)
  claim column.is_safe(tolerance) == rules.is_safe(sheet, side, tolerance)
}
