// Reads an input ahead of its cutter, a feed at a time.
//
// Gzip data has a feeder so that several cores can unpack it. Each of two pipes has one so that
// it's read while the other is waited for.
import io
import tasks
import ./input { Format, Unreadable, unreadable }
import ./members { Segment }
import ./splitter { Splitter }

pub type Feeder {
  reader: io.Reader,
  splitting: Splitter,
  may_stall: Bool,
  format: Format? = none,  // none until the first feed
}

pub fn Feeder.new(
  take reader: io.Reader,
  segment_bytes: splitter.SegmentSize,
  may_stall: Bool,
) -> Feeder {
  Feeder { reader, splitting: Splitter(segment_bytes), may_stall }
}

pub type Feed = segment(Segment) | text(List<u8>) | end | failed(Unreadable)

// About how many bytes of text it stands for.
pub fn Feed.weight(self) -> Size {
  match self {
    :segment(segment) => gzip_weight * segment.size()
    :text(text) => text.size
    :end | :failed(_) => 0
  }
}

// Reads pack into about a quarter of their size.
pub const gzip_weight = 4

pub fn Feeder.next(edit self) -> Feed {
  {
    if @format is none { @format = input.format_of(edit @reader) }
    if @format is some(:gzip) { @next_segment() } else { @next_text() }
  } catch e {
    :failed(e)
  }
}

// This takes whatever has arrived, since no more may come until the other pipe is read.
fn Feeder.next_text(edit self) -> Feed fails Unreadable {
  size = @reader.fill(1) catch e { fail unreadable(e) }
  if size == 0 { return :end }
  text = copy @reader.buffered()
  @reader.skip(size)
  :text(text)
}

fn Feeder.next_segment(edit self) -> Feed fails Unreadable {
  may_stall = @may_stall
  edit reader = @reader
  next = @splitting.next((edit bytes, size) => {
    if may_stall { return read_until_stall(edit reader, edit bytes, size) }
    start = bytes.size
    bytes.grow_to(size, 0)
    end = input.read_into(edit reader, edit bytes, start, max(start, size))
    bytes.truncate(end)
    bytes.size >= size
  })

  if take next is some(segment) { :segment(segment) } else { :end }
}

// A pipe's writer may be waiting for us to use what we have, so a pause this long ends a segment.
// That only costs a little time, since a segment can end anywhere.
const stall = 20ms

// Adds to `bytes` until it has this size, or returns false if the input ends or stalls.
fn read_until_stall(edit reader: io.Reader, edit bytes: List<u8>, size: Size) -> Bool
    fails Unreadable {
  while bytes.size < size {
    patience = if bytes.is_empty() { forever } else { stall }
    arrived = tasks.limit_waits(patience, () => reader.fill(1)) catch e {
      if e.reason is :busy and not bytes.is_empty() { return false }
      fail unreadable(e)
    }

    if arrived == 0 { return false }
    count = min(arrived, size - bytes.size)
    bytes.extend(reader.buffered()[..count])
    reader.skip(count)
  }

  true
}
