// Reads gzip data (RFC 1952) as a series of parts, which an Expander turns into bytes.
import crc
import ./deflate { Block, Token }

pub table Problem | message: Str {
  truncated       | "the gzip data is truncated"
  corrupt         | "the gzip data is corrupt"
  wrong_checksum  | "the gzip data doesn't match its checksum"
  extra_bytes     | "there are extra bytes after the end of the gzip data"
}

// A file has one or more members, each of which ends with its checksum and its size.
pub type Part = header | tokens(List<Token>) | stored(List<u8>) | checksum(u32) | size(u32)

pub spec type Phase = between_members | in_member | size_is_next

pub spec fn phase_after(part: Part?) -> Phase {
  match part {
    none | some(:size(_)) => :between_members
    some(:checksum(_)) => :size_is_next
    some(_) => :in_member
  }
}

pub spec fn phase_before(part: Part) -> Phase {
  match part {
    :header => :between_members
    :size(_) => :size_is_next
    :tokens(_) | :stored(_) | :checksum(_) => :in_member
  }
}

pub const magic: List<u8> = [0x1f, 0x8b]

type Stage =
  | between_members
  | header(fields: u8, checksum: u32)  // The optional fields that are still to come
  | block_header
  | stored(left: Size, is_last: Bool)
  | coded(Block, is_last: Bool)
  | checksum
  | size
  | padding

const has_checksum: u8 = 2
const has_extra: u8 = 4
const has_name: u8 = 8
const has_comment: u8 = 16

// `at` counts the bits of `input` that have been read.
type Stream { stage: Stage, input: List<u8> = [], at: Size = 0 }

spec fn Stream.phase(self) -> Phase {
  match @stage {
    :between_members | :padding => :between_members
    :size => :size_is_next
    else => :in_member
  }
}

// These parts can come one after another, and take the data from one phase to the other.
spec fn leads_to(from: Phase, parts: [Part], to: Phase) -> Bool {
  (every at, part in parts {
    phase_before(part) == if at == 0 { from } else { phase_after(parts[at - 1]) }
  }) and to == if parts.is_empty() { from } else { phase_after(parts.last()) }
}

// `ahead` has parts that were read early.
pub type Decoder {
  stream: Stream,
  ahead: Deque<Part> = Deque(),
  pub readonly latest: ProofOnly<Part?> = proof_only(none),  // the last that `next` returned
}
  // However the segments were guessed and joined, no member's checksum or size is skipped.
  claim leads_to(phase_after(@latest), @ahead.items(), @stream.phase())

pub spec fn Decoder.is_drained(self) -> Bool { @ahead.items().is_empty() }

pub fn Decoder.new() -> Decoder {
  claim result.latest is none

  Decoder { stream: Stream { stage: :between_members } }
}

// The next piece of the input. If there's a guess, its stream takes a block to start at that bit
// of the first byte. Unless that's bit 0, the byte is also the last of the segment before.
pub type Segment { guess: Size?, stream: Stream, ahead: Deque<Part> = Deque() }
  claim leads_to(:in_member, @ahead.items(), @stream.phase())

pub fn Segment.new(take bytes: List<u8>, guess: Size?) -> Segment {
  Segment { guess, stream: Stream { stage: :block_header, input: bytes, at: guess else 0 } }
}

pub fn Segment.size(self) -> Size { @stream.input.size }

// A segment of tiny blocks would take far more memory as parts, so the rest is read in its turn.
const max_parts_ahead = 1024

// Reads as much as it can without the earlier segments. A failure is left for `next` to find again.
pub fn Segment.read_ahead(edit self) {
  if @guess is none { return }
  for _ in 0..max_parts_ahead {
    part = (@stream.read_part() catch _ { return }) else return
    @ahead.push_back(part)
  }
}

// Adds input, once `next` has returned none. What was read ahead is only used if this decoder has
// come to a block at the very bit that was guessed, so that it would have read the same itself.
pub fn Decoder.join(edit self, take segment: Segment) {
  proved require @is_drained()
  claim @latest == old @latest

  shared_bits = (8 - (segment.guess else 0)) % 8
  edit stream = @stream
  if stream.stage is :block_header and stream.at + shared_bits == 8 * stream.input.size {
    Segment { stream: guessed, ahead, .. } = take segment
    (@stream, @ahead) = (guessed, ahead)
    return
  }

  stream.input.remove_range(0, stream.at / 8)
  stream.at %= 8
  stream.input.extend(segment.stream.input[Int(shared_bits > 0)..])
}

// Call this once there's no more input, and `next` has returned none.
pub fn Decoder.finish(self) fails Problem {
  proved require @is_drained()
  claim if succeeds { phase_after(@latest) is :between_members }

  is_between = @stream.stage is :between_members | :padding
  if not is_between or @stream.at < 8 * @stream.input.size { fail Problem.truncated }
}

type Step = part(Part) | went_on | needs_input

// Returns none if it needs more input.
pub fn Decoder.next(edit self) -> Part? fails Problem {
  claim if succeeds and result is some(part) {
    phase_before(part) == phase_after(old @latest) and @latest == part
  } else {
    @latest == old @latest and @is_drained()
  }

  part = @ahead.pop_front() else try @stream.read_part()
  @latest = proof_only(some(part))
  part
}

// After a failure, this fails again in the same way.
fn Stream.read_part(edit self) -> Part? fails Problem {
  claim if succeeds and result is some(part) {
    phase_before(part) == (old self).phase() and phase_after(part) == @phase()
  } else {
    @phase() == (old self).phase()
  }

  loop {
    match take @step() {
      :part(part) => return part
      :went_on => {}
      :needs_input => return none
    }
  }
}

fn Stream.step(edit self) -> Step fails Problem {
  claim if succeeds and result is :part(part) {
    phase_before(part) == (old self).phase() and phase_after(part) == @phase()
  } else {
    @phase() == (old self).phase()
  }

  match @stage {
    :between_members => @start_member()
    :header(fields, checksum) => @read_field(fields, checksum)
    :block_header => @start_block()
    :stored(left, is_last) => @read_stored(left, is_last)
    :coded(_, _) => @read_tokens()
    :checksum => {
      checksum = @rest().le32(0) else return :needs_input
      @go_on(4, :size)
      :part(:checksum(checksum))
    }
    :size => {
      size = @rest().le32(0) else return :needs_input
      @go_on(4, :between_members)
      :part(:size(size))
    }
    :padding => {
      if not @rest().all(is_padding) { fail Problem.extra_bytes }
      @go_on(@rest().size, :padding)
      :needs_input
    }
  }
}

// The input from the next whole byte on.
fn Stream.rest(self) -> [u8] { @input[@at.ceil_div(8)..] }

fn Stream.go_on(edit self, bytes_used: Size, take next: Stage) -> ignorable Step {
  @at = @at.round_up(8) + 8 * bytes_used
  @stage = next
  :went_on
}

fn is_padding(byte: u8) -> Bool { byte is 0 | ' ' | '\t' | '\r' | '\n' }

fn Stream.start_member(edit self) -> Step fails Problem {
  rest = @rest()
  if rest.first() is some(byte) and is_padding(byte) { return @go_on(0, :padding) }
  if not magic.starts_with(rest.first_items(2)) { fail Problem.extra_bytes }
  [_, _, method, flags, ..] = rest else return :needs_input
  if method != 8 or flags >= 32 { fail Problem.corrupt }
  if rest.size < 10 { return :needs_input }
  @go_on(10, :header(flags, crc.crc32(0, rest[..10])))
  :part(:header)
}

fn Stream.read_field(edit self, fields: u8, checksum: u32) -> Step fails Problem {
  rest = @rest()
  field = [has_extra, has_name, has_comment, has_checksum].first_where(each => fields & each != 0)
    else return @go_on(0, :block_header)

  var size: Size = 2, left = fields & ~field
  if field == has_extra {
    size += rest.le16(0) else return :needs_input
    if rest.size < size { return :needs_input }
  } else if field == has_checksum {
    expected = rest.le16(0) else return :needs_input
    if expected != u16.wrap(checksum) { fail Problem.wrong_checksum }
  } else if rest.find(0) is some(end) {
    size = end + 1
  } else {
    // A name or a comment may have any length, so it isn't kept until it ends.
    if rest.is_empty() { return :needs_input }
    (size, left) = (rest.size, fields)
  }

  @go_on(size, :header(left, crc.crc32(checksum, rest[..size])))
}

fn Stream.start_block(edit self) -> Step fails Problem {
  var at: Size = @at + 3
  if at > 8 * @input.size { return :needs_input }
  bits = deflate.peek(@input, @at)
  is_last = bits & 1 == 1
  codes = match (bits >> 1) & 3 {
    0 => {
      sizes = @input.le32(at.ceil_div(8)) else return :needs_input
      if sizes >> 16 != ~sizes & 0xffff { fail Problem.corrupt }
      @at = at
      return @go_on(4, :stored(sizes & 0xffff, is_last))
    }
    1 => deflate.fixed_codes
    2 => deflate.read_codes(@input, edit at)
    else => none
  }

  if at > 8 * @input.size { return :needs_input }
  @stage = :coded(Block(codes else fail Problem.corrupt), is_last)
  @at = at
  :went_on
}

fn after_block(is_last: Bool) -> Stage {
  if is_last { :checksum } else { :block_header }
}

fn Stream.read_stored(edit self, left: Size, is_last: Bool) -> Step {
  if left == 0 { return @go_on(0, after_block(is_last)) }
  bytes = copy @rest().first_items(left)
  if bytes.is_empty() { return :needs_input }
  @go_on(bytes.size, :stored(left - bytes.size, is_last))
  :part(:stored(bytes))
}

fn Stream.read_tokens(edit self) -> Step fails Problem {
  :coded(block, is_last) = edit @stage else panic("this is only called in a block")
  (tokens, stop) = block.read(@input, edit @at)
  if stop is :end { @stage = after_block(is_last) }
  if not tokens.is_empty() { return :part(:tokens(tokens)) }
  match stop {
    :full | :end => :went_on
    :needs_input => :needs_input
    :invalid => fail Problem.corrupt
  }
}
