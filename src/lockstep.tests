import io
import system { FakeDisk }

// Cuts two files, and returns the text of each pair of chunks.
fn cut_up(reads: Str, mates: Str, chunk_bytes: Size) -> List<(Text, Text)> {
  io.save("1", reads)
  io.save("2", mates)
  (first, second) = (input.open("reads", "1"), input.open("mates", "2"))
  reading = cutting.Reading { chunk_bytes, segment_bytes: 1 }
  var both = Lockstep(cutting.begin(first, reading).0, cutting.begin(second, reading).0)
  var texts = List<(Text, Text)>(), spares = List<List<u8>>()
  loop {
    match take both.next(edit spares, _ => none) {
      :chunks(rest, chunks) => {
        texts.push(texts_of(chunks))
        both = rest
      }
      :needs_feed(_) => panic("plain files have no feeds")
      :last(chunks) => return texts + [texts_of(chunks)]
    }
  }
}

fn text_of(chunk: Chunk) -> Text { chunk.buffer[chunk.start..chunk.end].utf8_lossy() }

fn texts_of(chunks: Chunks) -> (Text, Text) {
  (text_of(chunks.read1), text_of(chunks.read2 else panic("there are mates")))
}

type ChunkBytes = Int where 1 <= it <= 2000

// With no count of blank lines, the last newline is missing.
fn file_with(sizes: [u8], blank_lines: u8?) -> Text {
  text = sizes.map(size => "@r\n{"A".repeat(size)}A\n+\n{"I".repeat(size)}I\n").join("")
  if blank_lines is some(count) { text + "\n".repeat(count) } else { text.trim_suffix("\n") }
}

test "chunks of one number have as many reads, and keep every byte" (
  sizes: List<(u8, u8)>,
  blank_lines: (u8?, u8?),
  chunk_bytes: ChunkBytes,
) with Fs, Disk, FileInfo, FileControl = FakeDisk.new() {
  (firsts, seconds) = (sizes.map(each => each.0), sizes.map(each => each.1))
  texts = cut_up(file_with(firsts, blank_lines.0), file_with(seconds, blank_lines.1), chunk_bytes)
  expect texts.all(((reads, mates)) => reads.count("@") == mates.count("@"))
  expect texts.map(each => each.0).join("") == file_with(firsts, blank_lines.0 else 0)
  expect texts.map(each => each.1).join("") == file_with(seconds, blank_lines.1 else 0)
}
