// Where a value stands. One that's in a hole is outside the domain.
pub type Status = available | dealt | outside

// Why a value couldn't be claimed or put back.
pub type Refusal = outside | already_dealt | not_dealt

Refusal is Shown {
  fn text(self) -> LogLine {
    match self {
      :outside => "the value isn't in the domain"
      :already_dealt => "the value has already been dealt"
      :not_dealt => "the value hasn't been dealt"
    }
  }
}
