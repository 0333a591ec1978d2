// Turns the parts of gzip data into bytes, and checks each member's checksum and size.
import crc
import ./deflate { Token, distance_of, length_of }
import ./members { Part, Problem }

pub type Expander {
  // The part that's being written, and how many of its tokens or bytes have been.
  part: Part? = none,
  done: Size = 0,

  // These cover what the current member has given so far.
  checksum: u32 = 0,
  size: Size = 0,
}

pub fn Expander.new() -> Expander { Expander {} }

// A short copy always moves this many bytes, and those that weren't wanted are written over later.
const stride = deflate.short_copy

// The room that's needed past the limit, for the last token, and then for a list of all the bytes.
const token_room = 258 + stride
pub const overshoot = token_room + 256 + stride
const all_bytes: List<u8> = List.filled_by(256, byte => u8(byte))

// Writes from `start` until it reaches `limit` or the parts run out, and returns where it got to.
// `out[..start]` has to end with the last `deflate.window_bytes` that were written, or all of them.
pub fn Expander.fill<E>(
  edit self,
  edit out: [u8],
  start: Size,
  limit: Size,
  next_part: fn() -> Part? fails E | Problem,
) -> Size fails E | Problem {
  require limit + overshoot <= out.size

  var at = start
  while at < limit {
    if @part is none { (@part, @done) = (next_part() else break, 0) }
    end = @fill_from_part(edit out, at, limit)
    @checksum = crc.crc32(@checksum, out[at..end])
    @size += end - at
    at = end
  }

  at
}

fn Expander.fill_from_part(edit self, edit out: [u8], at: Size, limit: Size) -> Size fails Problem {
  var end = at, is_done = true
  match @part else panic("there's a part") {
    :tokens(tokens) => {
      // A copy can't reach into an earlier member.
      floor = max(at - @size, 0)
      (count, size) = expand(tokens[@done..], edit out[floor..], at - floor, limit - floor)
      (end, is_done) = (floor + size, @done + count == tokens.size)
      @done += count
    }
    :stored(bytes) => {
      count = min(bytes.size - @done, limit - at)
      out[at..][..count].copy_from(bytes[@done..][..count])
      (end, is_done) = (at + count, @done + count == bytes.size)
      @done += count
    }
    :checksum(checksum) => if checksum != @checksum { fail Problem.wrong_checksum }
    :size(size) => {
      if size != u32.wrap(@size) { fail Problem.wrong_checksum }
      (@checksum, @size) = (0, 0)
    }
  }

  if is_done { @part = none }
  end
}

// Writes from `start` until it reaches `limit`. Returns how many tokens it used, and where it
// ended.
simd fn expand(tokens: [Token], edit out: [u8], start: Size, limit: Size) -> (Size, Size)
    fails Problem {
  require limit + overshoot <= out.size

  literals_end = limit + token_room + 256
  out[literals_end - 256..literals_end].copy_from(all_bytes)

  var at = start, count: Size = 0
  loop {
    if deflate.window_bytes <= at < limit {
      count += copy_short(tokens[count..], edit out, edit at, limit, literals_end)
    }

    if count == tokens.size or at >= limit { return (count, at) }
    token = tokens[count]
    (length, distance) = (length_of(token), distance_of(token))
    if length == 1 {
      out[at] = out[literals_end - distance]
    } else if distance > at {
      fail Problem.corrupt
    } else if distance == 1 {
      run = [out[at - 1]; stride]
      for done in 0..length by stride { out[at + done..][..stride].copy_from(run) }
    } else {
      // A copy that overlaps itself repeats, so each step can reach back twice as far as the last.
      var done = 0, back = distance
      while done < length {
        out.copy32(at + done - back, at + done)
        done += min(back, stride)
        if back < stride { back *= 2 }
      }
    }

    at += length
    count += 1
  }
}

// Does the tokens that take just one stride, up to the first that doesn't, and returns how many.
inline fn copy_short(
  tokens: [Token],
  edit out: [u8],
  edit at: Size,
  limit: Size,
  literals_end: Size,
) -> Size {
  require deflate.window_bytes <= at < limit <= literals_end, literals_end + stride <= out.size

  start = at
  batch = tokens.first_items((limit - at) / stride)
  for count, token in batch {
    invariant start <= at <= start + stride * count

    (length, distance) = (length_of(token), distance_of(token))
    if length > stride or length > distance { return count }
    out.copy32((if length == 1 { literals_end } else { at }) - distance, at)
    at += length
  }

  batch.size
}
