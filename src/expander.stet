// Turns the parts of gzip data into bytes, and checks each member's checksum and size.
import crc
import ./deflate { Token, distance_of, length_of }
import ./members { Decoder, Part, Problem, Segment, phase_after }

// What a member unpacked to, and the checksum and the size that the data gave for it.
pub spec data Member { bytes: List<u8>, checksum: u32, size: u32 }

pub spec fn Member.is_intact(self) -> Bool {
  @checksum == crc.crc32_of(0, @bytes) and @size == @bytes.size % (1 << 32)
}

pub type Expander {
  decoder: Decoder = Decoder(),

  // The part that's being written, and how many of its tokens or bytes have been.
  part: Part? = none,
  done: Size = 0,

  // These cover what the current member has given so far.
  checksum: u32 = 0,
  size: Size = 0,
  current: ProofOnly<List<u8>> = proof_only([]),

  // The members that have ended, and the last checksum that the data gave.
  pub readonly checked: ProofOnly<List<Member>> = proof_only([]),
  stated: ProofOnly<u32> = proof_only(0),
}
  claim @checksum == crc.crc32_of(0, @current) and @size == @current.size
  claim every member in @checked { member.is_intact() }
  claim @part is none or @part == @decoder.latest
  // The decoder's latest part is waiting, or else it has been compared with the bytes.
  claim match @decoder.latest {
    none | some(:header) => @current.is_empty()
    some(:checksum(checksum)) => @part is not none or checksum == @stated == @checksum
    some(:size(size)) => if @part is none {
      @current.is_empty() and @checked.last()?.size == size
    } else {
      @stated == @checksum
    }
    some(:tokens(_) | :stored(_)) => true
  }

// All that `fill` has written.
pub spec fn Expander.output(self) -> [u8] { joined(@checked) + @current }

pub spec fn joined(checked: [Member]) -> [u8] { checked.flat_map(member => member.bytes) }

pub spec fn Expander.is_drained(self) -> Bool { @part is none and @decoder.is_drained() }

pub fn Expander.new() -> Expander {
  claim result.output().is_empty() and result.is_drained()

  Expander {}
}

// Adds input, once `fill` has stopped short of its limit.
pub fn Expander.join(edit self, take segment: Segment) {
  proved require @is_drained()
  claim @output() == (old self).output()

  @decoder.join(segment)
}

// Call this once there's no more input, and `fill` has stopped short of its limit.
pub fn Expander.finish(self) fails Problem {
  proved require @is_drained()
  claim if succeeds { @is_all_checked() }

  @decoder.finish()
}

// Every byte that was written is in a member that matched its checksum and its size.
pub spec fn Expander.is_all_checked(self) -> Bool {
  phase_after(@decoder.latest) is :between_members
    and @output() == joined(@checked)
    and every member in @checked { member.is_intact() }
}

// A short copy always moves this many bytes, and those that weren't wanted are written over later.
const stride = deflate.short_copy

// The room that's needed past the limit, for the last token, and then for a list of all the bytes.
const token_room = 258 + stride
pub const overshoot = token_room + 256 + stride
const all_bytes: List<u8> = List.filled_by(256, byte => u8(byte))

// Writes from `start` until it reaches `limit` or the parts run out, and returns where it got to.
// `out[..start]` has to end with the last `deflate.window_bytes` that were written, or all of them.
pub fn Expander.fill(edit self, edit out: [u8], start: Size, limit: Size) -> Size fails Problem {
  require start <= limit, limit + overshoot <= out.size
  claim out[..start] == (old out)[..start]
  claim if succeeds { start <= result <= out.size }
  claim if succeeds { @output() == (old self).output() + out[start..result] }
  claim if succeeds and result < limit { @is_drained() }

  var at = start
  while at < limit {
    invariant start <= at <= out.size and out[..start] == (old out)[..start]

    if @part is none { (@part, @done) = (@decoder.next() else break, 0) }
    at = @fill_from_part(edit out, at, limit)
  }

  at
}

fn Expander.fill_from_part(edit self, edit out: [u8], at: Size, limit: Size) -> Size fails Problem {
  proved require at < limit, limit + overshoot <= out.size
  claim out[..at] == (old out)[..at]
  claim if succeeds { at <= result <= out.size }
  claim if succeeds { @output() == (old self).output() + out[at..result] }

  var end = at, is_done = true
  match @part else panic("there's a part") {
    :header => {}
    :tokens(tokens) => {
      // A copy can't reach into an earlier member.
      floor = max(at - @size, 0)
      (count, size) = expand(tokens[@done..], edit out[floor..], at - floor, limit - floor)
      (end, is_done) = (floor + size, @done + count == tokens.size)
      @done += count
    }
    :stored(bytes) => {
      count = min(bytes.size - @done, limit - at)
      out[at..][..count].copy_from(bytes[@done..][..count])
      (end, is_done) = (at + count, @done + count == bytes.size)
      @done += count
    }
    :checksum(checksum) => {
      if checksum != @checksum { fail Problem.wrong_checksum }
      @stated = proof_only(checksum)
    }
    :size(size) => {
      if size != u32.wrap(@size) { fail Problem.wrong_checksum }
      @checked = proof_only(@checked + [Member { bytes: @current, checksum: @stated, size }])
      (@checksum, @size, @current) = (0, 0, proof_only([]))
    }
  }

  // Going on from the checksum so far gives that of the whole member.
  proof crc.crc32_of_concatenation(0, @current, out[at..end])
  @checksum = crc.crc32(@checksum, out[at..end])
  @size += end - at
  @current = proof_only(@current + out[at..end])
  if is_done { @part = none }
  end
}

// Writes from `start` until it reaches `limit`. Returns how many tokens it used, and where it
// ended.
simd fn expand(tokens: [Token], edit out: [u8], start: Size, limit: Size) -> (Size, Size)
    fails Problem {
  require limit + overshoot <= out.size
  proved require start <= limit
  claim if succeeds { start <= result.1 <= out.size }
  claim every k in 0..start { out[k] == (old out)[k] }

  literals_end = limit + token_room + 256
  out[literals_end - 256..literals_end].copy_from(all_bytes)

  var at = start, count: Size = 0
  loop {
    if deflate.window_bytes <= at < limit {
      count += copy_short(tokens[count..], edit out, edit at, limit, literals_end)
    }

    if count == tokens.size or at >= limit { return (count, at) }
    token = tokens[count]
    (length, distance) = (length_of(token), distance_of(token))
    if length == 1 {
      out[at] = out[literals_end - distance]
    } else if distance > at {
      fail Problem.corrupt
    } else if distance == 1 {
      run = [out[at - 1]; stride]
      for done in 0..length by stride { out[at + done..][..stride].copy_from(run) }
    } else {
      // A copy that overlaps itself repeats, so each step can reach back twice as far as the last.
      var done = 0, back = distance
      while done < length {
        out.copy32(at + done - back, at + done)
        done += min(back, stride)
        if back < stride { back *= 2 }
      }
    }

    at += length
    count += 1
  }
}

// Does the tokens that take just one stride, up to the first that doesn't, and returns how many.
inline fn copy_short(
  tokens: [Token],
  edit out: [u8],
  edit at: Size,
  limit: Size,
  literals_end: Size,
) -> Size {
  require deflate.window_bytes <= at < limit <= literals_end, literals_end + stride <= out.size
  claim old at <= at <= limit and every k in 0..old at { out[k] == (old out)[k] }

  start = at
  batch = tokens.first_items((limit - at) / stride)
  for count, token in batch {
    invariant start <= at <= start + stride * count

    (length, distance) = (length_of(token), distance_of(token))
    if length > stride or length > distance { return count }
    out.copy32((if length == 1 { literals_end } else { at }) - distance, at)
    at += length
  }

  batch.size
}
