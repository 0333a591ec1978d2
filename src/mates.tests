fn are_a_pair(first: Str, second: Str) -> Bool {
  agree("{first}\nA\n+\nI\n", "{second}\nCC\n+\nII\n", true)
}

test are_a_pair {
  "@r", "@r"                           => true
  "@r/1", "@r/2\r"                     => true
  "@r/2 a", "@r\tb"                    => true
  "@r/1/1", "@r/1/2"                   => true
  "@r/1/1", "@r/2"                     => false
  "@r/1", "@r/3"                       => false
  "@r.1", "@r.2"                       => false
  "@r1", "@r12"                        => false
  "@r", "@R"                           => false
  "@r 1:N:0:AC+GT", "@r 2:N:0:AC+GT\r" => true
  "@r 1:N:0:AC+GT", "@r 2:N:0:+"       => true
  "@r", "@r 2:N:0:AC+GT"               => true
  "@r 1:N:0:AC+GT", "@r 2:N:0:AC+"     => false
  "@r 1:N:0:AC+GT", "@r 2:N:0:aC+GT"   => false
  "@r 1:N:0:AC+GT", "@r 2:N:0:AC+GTA"  => false
  "@r:ACGT+TTGA/1", "@r:ACGT+TTGA/2"   => true
  "@r :AC+GT/2\r", "@r :AC+GT"         => true
  "@r :AC+/1", "@r :AC+/2"             => true
  "@r :AC+GT/1", "@r :AC+GA/2"         => false
  "@r :AC+GT/1", "@r :AC+GT/3"         => false
  "@r :AC+GT/1/1", "@r :AC+GT/2"       => false
  "@r :AC/1+GT", "@r :AC/2+GT"         => false
}

expect agree("@r 1:N:0:AC+GT\n\n+\n\n", "@r 2:N:0:TT+TT\n\n+\n\n", false)

// Each letter names a read, and ! is a damaged one. Two pairs have come before.
fn fault_in(reads: Str, mates: Str) -> Fault? {
  _ = parse_in_step(chunk_of(reads), chunk_of(mates), (2, 2), true) catch fault { return fault }
  none
}

fn chunk_of(names: Str) -> Chunk {
  records = names.char_list().map(name => "@{name}\nA\n{if name == '!' { "-" } else { "+" }}\nI\n")
  Chunk.of(records.join(""), lines_before: 8)
}

test fault_in {
  "abc", "abc" => none
  "abc", "acb" => :not_mates(4, "@b", "@c")
  "ab!", "ac!" => :not_mates(4, "@b", "@c")
  "a!c", "abd" => :damaged(:read1, Damaged { line: 15, problem: :no_plus })
  "ab!", "a!c" => :damaged(:read2, Damaged { line: 15, problem: :no_plus })
}
