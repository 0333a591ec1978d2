fn parse_text(text: Str) -> Parsed { parse(Chunk { bytes: text.bytes, lines_before: 0 }, 4, 3) }

fn tags_in(header: Str) -> Text? {
  parsed = parse_text("{header}\nAC\n+\nII\n")
  if not parsed.records[0].has_tags { return none }
  "{parsed.first_tags.utf8_lossy()}+{parsed.second_tags.utf8_lossy()}"
}

test tags_in {
  "@m:1:2 1:N:0:ACGT+TTG" => "ACGT+TTG"
  "@r:ACGTAA+TTGCC"       => "ACGT+TTG"
  "@r:AC+T\r"             => "ACNN+TNN"
  "@r:ac.t+!Ng"           => "ACNT+NNG"
  "@r:+"                  => "NNNN+NNN"
  "@r 1:N:0:ACGT"         => none
  "@ACGT+TTG"             => none
}

fn damage_in(text: Str) -> (Int, Problem)? {
  _ = parse_text(text) catch e { return (e.line, e.problem) }
  none
}

test damage_in {
  "@a\nAC\n+a\n@I\n@b\r\n\r\n+\r\n\r\n" => none
  "@a\nAC\n+\nII\n\r\n\n"               => none
  ">a\nAC\n"                            => (1, :no_header)
  "@a\nAC\n+\nII\n\n@b\nAC\n+\nII\n"    => (5, :no_header)
  "@a\nAC\nGT\n+\n"                     => (3, :no_plus)
  "@a\nAC\n+\nII\n@b\nAC\n+\nI\n"       => (8, :wrong_size)
  "@a\nAC\n+\nII\n@b\nAC\n+\n"          => (5, :cut_short)
}

type Letter = at_sign | plus | newline
type PieceSize = Int where 1 <= it <= 9

test "chunks keep every byte, and each starts at a record" (
  letters: List<Letter>,
  target: PieceSize,
  piece_size: PieceSize,
) {
  var input = letters.map(letter => "@+\n"[Int(letter)])
  var pieces = input.chunks(piece_size).map(piece => copy piece)
  pieces.reverse()

  var chunker = Chunker(target), seen = List<u8>()
  while chunker.next(() => pieces.pop()) is some(chunk) {
    expect chunk.lines_before == seen.count(byte => byte == '\n') and chunk.lines_before % 4 == 0
    expect seen.is_empty() or seen.ends_with("\n")
    seen.extend(chunk.bytes)
  }

  if not input.is_empty() and not input.ends_with("\n") { input.push('\n') }
  expect seen == input
}
