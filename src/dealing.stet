// The last step that goes in order: adding up each chunk's findings, and dealing its reads.
import ./batch { Batch }
import ./fastq { Damaged }
import ./findings { Findings }
import ./input
import ./piles { Piles }

// A failure waits its turn as a batch does, so that the one that's reported is the input's first.
pub type Outcome = judged(Batch) | damaged(Damaged) | unreadable(input.Unreadable)

pub data Dealer { piles: Piles, findings: Findings, first_blank_line: Int? = none }

// Counts the next chunk and returns its batch, or fails with what's wrong with the input.
pub fn Dealer.accept(edit self, take outcome: Outcome) -> Batch {
  // Only the input's end may be blank, and a chunk can't tell if that's where it is.
  has_text = outcome is :damaged(_) or (outcome is :judged(next) and not next.records.is_empty())
  if @first_blank_line is some(line) and has_text { fail Damaged { line, problem: :no_header } }

  match take outcome {
    :damaged(damage) => fail damage
    :unreadable(reason) => fail reason
    :judged(judged) => {
      @findings.add(judged)
      @first_blank_line = @first_blank_line else judged.first_blank_line
      judged
    }
  }
}
