// Turns the parts of gzip data into bytes, and checks each member's checksum and size.
import crc
import ./deflate { Token, distance_of, length_of }
import ./members { Part, Problem }

pub type Expander {
  tokens: List<Token> = [],
  tokens_done: Size = 0,

  // These cover what the current member has given so far.
  checksum: u32 = 0,
  size: Size = 0,
}

pub fn Expander.new() -> Expander { Expander {} }

// A short copy always moves this many bytes, and those that weren't wanted are written over later.
const stride = 32

// How far past the limit a token may write.
pub const overshoot = 258 + 2 * stride

// Adds to `out` until it has `limit` bytes or a few more, and returns false if the parts ran out
// first. `out` has to end with the last `deflate.window_bytes` that were added, or all of them.
pub fn Expander.fill<E>(
  edit self,
  edit out: List<u8>,
  limit: Size,
  next_part: fn() -> Part? fails E | Problem,
) -> Bool fails E | Problem {
  var size: Size = out.size
  has_more = @fill_room(edit out, edit size, limit, next_part)
  out.truncate(size)
  has_more
}

// The bytes of `out` from `size` on are room to write in.
fn Expander.fill_room<E>(
  edit self,
  edit out: List<u8>,
  edit size: Size,
  limit: Size,
  next_part: fn() -> Part? fails E | Problem,
) -> Bool fails E | Problem {
  out.grow_to(limit + overshoot, 0)
  while size < limit {
    start = size
    if @tokens_done < @tokens.size {
      floor = max(start - @size, 0)
      (count, end) =
        expand(@tokens[@tokens_done..], edit out[floor..], start - floor, limit - floor)
      @tokens_done += count
      size = floor + end
    } else {
      part = next_part() else return false
      match take part {
        :tokens(tokens) => (@tokens, @tokens_done) = (tokens, 0)
        :stored(bytes) => {
          size += bytes.size
          out.grow_to(size, 0)
          out[start..size].copy_from(bytes)
        }
        :checksum(checksum) => if checksum != @checksum { fail Problem.wrong_checksum }
        :size(expected) => {
          if expected != u32.wrap(@size) { fail Problem.wrong_checksum }
          (@checksum, @size) = (0, 0)
        }
      }
    }

    @checksum = crc.crc32(@checksum, out[start..size])
    @size += size - start
  }

  true
}

// Writes from `start` until `limit` is reached. Returns how many tokens that took, and where it
// ended.
simd fn expand(tokens: [Token], edit out: [u8], start: Size, limit: Size) -> (Size, Size)
    fails Problem {
  require limit + overshoot <= out.size

  var at = start, count: Size = 0
  loop {
    // This many short tokens can't pass the limit.
    if at >= deflate.window_bytes {
      for token in tokens[count..].first_items(max(limit - at, 0) / stride) {
        (length, distance) = (length_of(token), distance_of(token))
        if length > stride or length > distance { break }
        out.copy32(at - distance, at)

        // This is the literal, if the length is 1. Otherwise it's past the end of the copy.
        out[at + 2 * length - 2] = u8.wrap(token)
        at += length
        count += 1
      }
    }

    if count == tokens.size or at >= limit { return (count, at) }
    token = tokens[count]
    (length, distance) = (length_of(token), distance_of(token))
    if length == 1 {
      out[at] = u8.wrap(token)
    } else if distance > at {
      fail Problem.corrupt
    } else {
      // A copy that overlaps itself repeats, so each step can reach back twice as far as the last.
      var done = 0, back = distance
      while done < length {
        out.copy32(at + done - back, at + done)
        done += min(back, stride)
        if back < stride { back *= 2 }
      }
    }

    at += length
    count += 1
  }
}
