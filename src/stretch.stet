// One chunk's reads, once they have their verdicts and are ready to be dealt.
import ./fastq { Chunk, Mate, Record }
import ./places { Places }
import ./rules { Read }
import ./sample_lookup { Verdict }

pub type Stretch {
  pub readonly start: Size,  // where the chunk is in its whole file
  pub readonly end: Size,
  pub readonly is_last: Bool,
  pub readonly first_blank_line: Int?,  // if the chunk ends with blank lines

  // The reads as they're to be saved, and where each goes.
  pub readonly bytes: List<u8>,
  pub readonly records: List<Record>,
  pub readonly verdicts: List<Verdict>,

  // The chunk is these reads, and then these blanks.
  pub readonly reads: ProofOnly<List<Read>>,
  pub readonly blanks: ProofOnly<List<u8>>,
}
  claim @reads.size == @records.size == @verdicts.size and every at, each in @reads {
    each.saved == @records[at].text(@bytes) and each.verdict == @verdicts[at]
  }

  claim rules.is_blank(@blanks) and @blanks.is_empty() == (@first_blank_line is none)
  claim @end - @start == rules.text_of(@reads).size + @blanks.size

pub spec fn Stretch.text(self) -> [u8] { rules.text_of(@reads) + @blanks }

// The reads are all of the chunk but its last blanks, and each loses just what it should.
pub spec fn Stretch.is_from(self, chunk: Chunk, inside: Places?, mate: Mate) -> Bool {
  @text() == chunk.text()
    and @start == chunk.bytes_before
    and @is_last == chunk.is_last
    and every each in @reads {
      rules.is_record(each.text)
        and each.saved == rules.as_saved(each.text, each.verdict, inside, mate)
    }
}

pub fn Stretch.new(
  take chunk: Chunk,
  take records: List<Record>,
  has_tags: ProofOnly<List<Bool>>,
  take verdicts: List<Verdict>,
  inside: Places?,
  mate: Mate,
) -> Stretch {
  spec whole = (old chunk).buffer[..(old chunk).end]
  proved require fastq.cover(records, chunk.buffer[..chunk.end], chunk.start)
  proved require records.size == has_tags.size == verdicts.size
  claim result.is_from(chunk, inside, mate)
  claim result.reads.size == records.size and every at, each in result.reads {
    each.text == records[at].text(whole)
      and each.has_tags == has_tags[at]
      and each.verdict == verdicts[at]
  }

  spec reads = range_list(0, records.size).map(at => Read {
    text: records[at].text(whole),
    has_tags: has_tags[at],
    verdict: verdicts[at],
    saved: rules.as_saved(records[at].text(whole), verdicts[at], inside, mate),
  })

  proof fastq.join_up(reads, records, whole, chunk.start, reads.size)

  records_end = records.last()?.end else chunk.start
  first_blank_line: Int? = if records_end < chunk.end {
    chunk.lines_before + 4 * records.size + 1
  } else {
    none
  }

  (start, size, is_last) = (chunk.bytes_before, chunk.end - chunk.start, chunk.is_last)
  (bytes, saved) = if inside is some(tags) {
    without_tags(chunk.buffer[..chunk.end], records, verdicts, tags, mate)
  } else {
    (chunk.into_buffer(), records)
  }

  Stretch {
    start,
    end: start + size,
    is_last,
    first_blank_line,
    bytes,
    records: saved,
    verdicts,
    reads: proof_only(reads),
    blanks: proof_only(whole[records_end..]),
  }
}

// Copies the records, and leaves out the tags of those that go to a sample.
fn without_tags(
  bytes: [u8],
  records: [Record],
  verdicts: [Verdict],
  inside: Places,
  mate: Mate,
) -> (List<u8>, List<Record>) {
  proved require records.size == verdicts.size
  claim result.1.size == records.size and every at, record in result.1 {
    record.text(result.0) == rules.as_saved(records[at].text(bytes), verdicts[at], inside, mate)
  }

  var out = List<u8>(), saved = List<Record>()
  out.reserve_exact(bytes.size)
  for at, record in records {
    invariant saved.size == at and every k, each in saved {
      each.start <= each.end <= out.size
        and each.text(out) == rules.as_saved(records[k].text(bytes), verdicts[k], inside, mate)
    }

    (start, text) = (out.size, bytes[record.start..record.end])
    if verdicts[at] is :sample(_) | :rescued(_) {
      inside.add_without_tags(edit out, text, mate)
    } else {
      out.extend(text)
    }

    saved.push(Record { ..record, start, end: out.size })
  }

  (out, saved)
}

pub fn Stretch.into_buffer(take self) -> List<u8> {
  Stretch { bytes, .. } = take self
  bytes
}
