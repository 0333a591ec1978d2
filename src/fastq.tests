import random

fn parse_text(text: Str) -> Parsed { parse(Chunk.of(text), 4, 3) }

fn tags_in(header: Str) -> Text? {
  parsed = parse_text("{header}\nAC\n+\nII\n")
  if not parsed.records[0].has_tags { return none }
  "{parsed.first_tags.utf8_lossy()}+{parsed.second_tags.utf8_lossy()}"
}

test tags_in {
  "@m:1:2 1:N:0:ACGT+TTG" => "ACGT+TTG"
  "@r:ACGTAA+TTGCC"       => "ACGT+TTG"
  "@r:AC+T\r"             => "ACNN+TNN"
  "@r:ac.t+!Ng"           => "ACNT+NNG"
  "@r:A+"                 => "ANNN+NNN"
  "@r:+T"                 => "NNNN+TNN"
  "@r:+"                  => none
  "@r:+\r"                => none
  "@r 1:N:0:ACGT"         => none
  "@ACGT+TTG"             => none
}

fn damage_in(text: Str) -> (Int, Problem)? {
  _ = parse_text(text) catch e { return (e.line, e.problem) }
  none
}

test damage_in {
  "@a\nAC\n+a\n@I\n@b\r\n\r\n+\r\n\r\n" => none
  "@a\nAC\n+\nII\n\r\n\n"               => none
  ">a\nAC\n"                            => (1, :no_header)
  "@a\nAC\n+\nII\n\n@b\nAC\n+\nII\n"    => (5, :no_header)
  "@a\nAC\nGT\n+\n"                     => (3, :no_plus)
  "@a\nAC\n+\nII\n@b\nAC\n+\nI\n"       => (8, :wrong_size)
  "@a\nAC\n+\nII\n@b\nAC\n+\n"          => (5, :cut_short)
}

type Letter = at_sign | plus | newline
type PieceSize = Int where 1 <= it <= 9

test "chunks keep every byte, and each starts at a record" (
  letters: List<Letter>,
  target: PieceSize,
  piece_size: PieceSize,
  history: PieceSize,
) {
  var input = letters.map(letter => "@+\n"[Int(letter)])
  var pieces = input.chunks(piece_size).map(piece => copy piece)
  pieces.reverse()

  var chunker = Chunker(target, history), given = List<u8>(), chunks = List<Chunk>()
  while pieces.pop() is some(piece) {
    var next: List<u8>? = piece
    var spare: List<u8> = "\n\n".bytes
    while chunker.fill(edit spare, (edit buffer, start, _) => {
      expect buffer[..start].ends_with(given.last_items(history))
      more = next.take() else return start
      buffer[start..][..more.size].copy_from(more)
      given.extend(more)
      start + more.size
    }) {
      if chunker.lines < 4 {
        chunker.want_more()
      } else {
        chunks.push(chunker.cut(chunker.lines / 4))
      }
    }
  }

  chunks.push(chunker.finish())
  var seen = List<u8>()
  for chunk in chunks {
    expect chunk.lines_before == seen.count(byte => byte == '\n') and chunk.lines_before % 4 == 0
    expect seen.is_empty() or seen.ends_with("\n")
    seen.extend(chunk.buffer[chunk.start..chunk.end])
  }

  if not input.is_empty() and not input.ends_with("\n") { input.push('\n') }
  expect seen == input
}

fn some_of(edit rng: random.Rng, from: Str, count: Int) -> List<u8> {
  List.filled_by(count, _ => from[rng.below(from.size)])
}

type TagLength = Int where 1 <= it <= 20

test "records of every shape are read as the plain version reads them" (
  seed: u32,
  first_length: TagLength,
  second_length: TagLength,
) {
  var rng = random.new(seed), bytes = List<u8>()
  for _ in 0..1 + rng.below(6) {
    size = rng.below(100)
    name = some_of(edit rng, "M12:+ ", rng.below(50))
    first = some_of(edit rng, "ACGTACGTNg.", rng.below(24))
    second = some_of(edit rng, "ACGTACGTNg+", rng.below(24))
    for line in [
      concat(["@", name, ":", first, "+", second]),
      some_of(edit rng, "ACGT", size),
      concat(["+", name.first_items(rng.below(2) * 40)]),
      some_of(edit rng, "@+:F", size),
    ] {
      bytes.extend(line)
      bytes.extend(if rng.below(8) == 0 { "\r\n" } else { "\n" })
    }
  }

  for _ in 0..rng.below(3) { bytes[rng.below(bytes.size)] = "\r\n@+:A"[rng.below(6)] }
  chunk = Chunk.of(bytes, lines_before: 8)
  expect outcome(() => parse(chunk, first_length, second_length))
    == outcome(() => plain_fastq.parse(chunk, first_length, second_length))
}

fn outcome(read_chunk: fn() -> Parsed fails Damaged) -> (Parsed?, Damaged?) {
  (read_chunk() catch damage { return (none, damage) }, none)
}
