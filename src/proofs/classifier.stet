// Why matching each tag, and then looking up the pair, follows the rule in rules.stet.
part of classifier

proof fn found_is_read_as(panel: Panel, sheet: Sheet, side: Side, tag: [u8], tolerance: u8) {
  require panel.is_column_of(sheet, side), tag.size == panel.length
  claim every sample in sheet.samples {
    rules.is_read_as(sheet, side, tag, tolerance, sample)
      == (match_tag(panel, tag, tolerance) is :found(i)
        and panel.barcodes.get(i) == sample.barcode(side))
  }

  found = match_tag(panel, tag, tolerance)
  prove every sample in sheet.samples {
    rules.is_read_as(sheet, side, tag, tolerance, sample)
      == (found is :found(i) and panel.barcodes.get(i) == sample.barcode(side))
  } by {
    place = panel.barcodes.find(sample.barcode(side)) else 0
    nearest_is_read_as(panel, sheet, side, tag, tolerance, sample, place)
  }
}

proof fn nearest_is_read_as(
  panel: Panel,
  sheet: Sheet,
  side: Side,
  tag: [u8],
  tolerance: u8,
  sample: Sample,
  place: Size,
) {
  require panel.is_column_of(sheet, side), tag.size == panel.length
  require panel.barcodes.get(place) == sample.barcode(side)
  claim rules.is_read_as(sheet, side, tag, tolerance, sample)
    == matching.is_sole_nearest(panel, tag, tolerance, place)
}

proof fn counted_once(pairs: [BarcodePair], at: Size) {
  require at < pairs.size
  claim (pairs.count(each => each == pairs[at]) == 1)
    == every place, other in pairs { place == at or other != pairs[at] }
}

proof fn verdict_is_right(sorter: Classifier, first: [u8], second: [u8]) {
  require first.size == sorter.first.length, second.size == sorter.second.length
  claim rules.is_right(
    sorter.plain_verdict(first, second),
    sorter.sheet,
    sorter.tolerance,
    first,
    second,
  )

  (plate, tolerance, pairs) = (sorter.sheet, sorter.tolerance, sorter.lookup.barcode_pairs)
  a = match_tag(sorter.first, first, tolerance.first)
  b = match_tag(sorter.second, second, tolerance.second)
  verdict = sorter.plain_verdict(first, second)
  found_is_read_as(sorter.first, plate, :first, first, tolerance.first)
  found_is_read_as(sorter.second, plate, :second, second, tolerance.second)
  prove every at, sample in plate.samples {
    rules.is_read_as(plate, :first, first, tolerance.first, sample) == (a == :found(pairs[at].0))
  }

  prove every at, sample in plate.samples {
    rules.is_read_as(plate, :second, second, tolerance.second, sample) == (b == :found(pairs[at].1))
  }

  prove every i, one in plate.samples {
    every j, other in plate.samples {
      (one.first == other.first) == (pairs[i].0 == pairs[j].0)
        and (one.second == other.second) == (pairs[i].1 == pairs[j].1)
    }
  }

  prove every at in 0..pairs.size {
    rules.belongs_to(plate, tolerance, first, second, at)
      == (a == :found(pairs[at].0)
        and b == :found(pairs[at].1)
        and pairs.count(each => each == pairs[at]) == 1)
  } by {
    counted_once(pairs, at)
  }

  prove if rules.is_swap(plate, tolerance, first, second) { verdict is :swap(_) }
  if a is :found(i) and b is :found(j) and not pairs.has((i, j)) {
    one = plate.samples.find_where(sample => sample.first == sorter.first.barcodes[i]) else 0
    two = plate.samples.find_where(sample => sample.second == sorter.second.barcodes[j]) else 0
    prove pairs[one].0 == i and pairs[two].1 == j
    prove rules.is_read_as(plate, :first, first, tolerance.first, plate.samples[one])
    prove rules.is_read_as(plate, :second, second, tolerance.second, plate.samples[two])
    prove rules.is_swap(plate, tolerance, first, second)
  }

  unfold rules.is_right(verdict, plate, tolerance, first, second)
}

proof fn unknown_is_near_none(panel: Panel, sheet: Sheet, side: Side, tag: [u8], tolerance: u8) {
  require panel.is_column_of(sheet, side), tag.size == panel.length
  claim rules.is_unknown(sheet, side, tag, tolerance)
    == (match_tag(panel, tag, tolerance) is :unknown)
}

proof fn sole_user_is_named(sorter: Classifier, side: Side, tag: [u8], tolerance: u8, at: Int) {
  require tag.size == sorter.panel(side).length
  claim rules.names_only(sorter.sheet, side, tag, tolerance, at)
    == (match_tag(sorter.panel(side), tag, tolerance) is :found(i)
      and sample_lookup.is_sole_user(sorter.lookup.barcode_pairs, side, i, at))

  (plate, pairs) = (sorter.sheet, sorter.lookup.barcode_pairs)
  found_is_read_as(sorter.panel(side), plate, side, tag, tolerance)
}

proof fn rescue_is_right(sorter: Classifier, first: [u8], second: [u8]) {
  require first.size == sorter.first.length, second.size == sorter.second.length
  claim rules.is_right_on_rescue(
    sorter.plain_verdict(first, second),
    sorter.sheet,
    sorter.tolerance,
    sorter.lookup.rescue,
    first,
    second,
  )

  (plate, tolerance, rescue) = (sorter.sheet, sorter.tolerance, sorter.lookup.rescue)
  a = match_tag(sorter.first, first, tolerance.first)
  b = match_tag(sorter.second, second, tolerance.second)

  // Either column may be the one that wasn't chosen.
  unknown_is_near_none(sorter.first, plate, :first, first, tolerance.first)
  unknown_is_near_none(sorter.second, plate, :second, second, tolerance.second)
  prove every at in 0..plate.samples.size {
    rules.is_rescued_for(plate, tolerance, rescue, first, second, at)
      == sorter.lookup.rescues(a, b, at)
  } by {
    sole_user_is_named(sorter, :first, first, tolerance.first, at)
    sole_user_is_named(sorter, :second, second, tolerance.second, at)
  }
}
