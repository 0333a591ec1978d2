// Gathers the tags that a chunk's reads are judged by.
import ./barcode { Length, tag_at }
import ./fastq { Parsed, Record, Tags }
import ./places { Places }
import ./plain_fastq { tidied }
import ./rules

// Each column's tags come one after another, tidied as `fastq.Parsed` says.
pub data Tagged { first: List<u8>, second: List<u8>, has_tags: List<Bool> }

// This is empty if the reads have no mates.
pub spec fn text_at(records: [Record], bytes: [u8], at: Int) -> [u8] {
  if records.get(at) is some(record) { record.text(bytes) } else { [] }
}

// The tags are `inside` the reads and their mates, or else are those of the `parsed` headers.
pub fn find_tags(
  inside: Places?,
  lengths: (Length, Length),
  bytes: [u8],
  parsed: Parsed,
  mate_bytes: [u8],
  mates: [Record],
) -> Tagged {
  spec count = parsed.records.size
  proved require parsed.has_header_tags(bytes, lengths.0, lengths.1)
  claim result.first.size == count * lengths.0 and result.second.size == count * lengths.1
  claim result.has_tags.size == count and every at, record in parsed.records {
    (read1, read2) = (record.text(bytes), text_at(mates, mate_bytes, at))
    result.has_tags[at] == rules.has_tags_to_judge(inside, read1, read2)
      and tag_at(result.first, lengths.0, at)
        == rules.tag_to_judge(inside, read1, read2, :first, lengths.0)
      and tag_at(result.second, lengths.1, at)
        == rules.tag_to_judge(inside, read1, read2, :second, lengths.1)
  }

  wanted = inside else return Tagged {
    first: parsed.first_tags,
    second: parsed.second_tags,
    has_tags: parsed.records.map(record => record.has_tags),
  }

  var firsts = Tags(lengths.0), seconds = Tags(lengths.1), has_tags = List<Bool>()
  for at, record in parsed.records {
    invariant has_tags.size == at and every k in 0..at {
      has_tags[k] == rules.has_tags_to_judge(
        inside,
        parsed.records[k].text(bytes),
        text_at(mates, mate_bytes, k),
      )
    }

    // Each column's list has the tags of the reads so far.
    invariant every k in 0..at {
      tag_at(firsts.tidied(), lengths.0, k) == rules.tag_to_judge(
        inside,
        parsed.records[k].text(bytes),
        text_at(mates, mate_bytes, k),
        :first,
        lengths.0,
      )
    }

    invariant every k in 0..at {
      tag_at(seconds.tidied(), lengths.1, k) == rules.tag_to_judge(
        inside,
        parsed.records[k].text(bytes),
        text_at(mates, mate_bytes, k),
        :second,
        lengths.1,
      )
    }

    read2: [u8] = if mates.get(at) is some(mate) { mate_bytes[mate.start..mate.end] } else { [] }
    tags = wanted.tags_of(bytes[record.start..record.end], read2)
    (first, second) = tags else ([], [])
    proof one_more_tag(firsts.tidied(), tidied(first, lengths.0), lengths.0, at)
    proof one_more_tag(seconds.tidied(), tidied(second, lengths.1), lengths.1, at)
    firsts.add(first, 0, first.size)
    seconds.add(second, 0, second.size)
    has_tags.push(tags is not none)
  }

  Tagged { first: firsts.finish(), second: seconds.finish(), has_tags }
}

proof fn one_more_tag(tags: [u8], tag: [u8], length: Length, count: Size) {
  require tags.size == count * length, tag.size == length
  claim tag_at(tags + tag, length, count) == tag
  claim every k in 0..count { tag_at(tags + tag, length, k) == tag_at(tags, length, k) }
}
