test "positions count from 1" {
  expect Position.read("1:1") == Position { mate: :read1, start: 0 }
  expect Position.read("2:151") == Position { mate: :read2, start: 150 }
}

test "anything but READ:POSITION is malformed" {
  expect Position.read(
    each("", "2", "2:", ":5", "0:5", "3:5", "2:0", "2:-1", "2:+5", "2:5:1", "2: 5", "2:5x")
  ) is none
  expect Position.read("1:99999999999999999999") is none
}

// The first tag has three letters, and the second has two.
fn places_at(first: Str, second: Str) -> Places? {
  Places.of((try Position.read(first)).with_length(3), (try Position.read(second)).with_length(2))
}

test "tags may touch, but can't share a letter" {
  second = each(1..10)
  expect (places_at("1:4", "1:{second}") is none) == (3 <= second <= 6)
  expect places_at("1:4", "2:{second}") is not none
}

const read1 = "@r\nABCDEFG\n+r\nabcdefg\n"
const read2 = "@r\r\nHIJKL\r\n+\r\nhijkl\r\n"

fn tags_at(first: Str, second: Str) -> Text? {
  tags = try (places_at(first, second) else panic("they're apart")).tags_of(read1, read2)
  "{tags.0.utf8_lossy()}+{tags.1.utf8_lossy()}"
}

test tags_at {
  "1:1", "1:4"   => "ABC+DE"
  "1:5", "1:2"   => "EFG+BC"
  "2:3", "1:1"   => "JKL+AB"
  "1:6", "1:1"   => none
  "1:1", "2:5"   => none
  "1:1", "2:900" => none
}

fn cut_at(first: Str, second: Str) -> Text {
  places = places_at(first, second) else panic("they're apart")
  var out = List<u8>()
  places.add_without_tags(edit out, read1, :read1)
  places.add_without_tags(edit out, read2, :read2)
  out.utf8_lossy()
}

test cut_at {
  "1:1", "1:4" => "@r\nFG\n+r\nfg\n{read2}"
  "1:5", "1:2" => "@r\nAD\n+r\nad\n{read2}"
  "2:2", "1:3" => "@r\nABEFG\n+r\nabefg\n@r\r\nHL\r\n+\r\nhl\r\n"
  "2:3", "2:1" => "{read1}@r\r\n\r\n+\r\n\r\n"
}
