// What an envelope or a chain has done, over all of its calls since its figures were last reset.
pub type Figures {
  pub readonly proposals: Size = 0,
  // A draw that's kept after a failure is counted when it's made, and not when it's handed out.
  pub readonly accepted: Size = 0,
  // This includes a proposal that's waiting for its evaluation, or that stopped the envelope.
  pub readonly rejected: Size = 0,
  // The accepted proposals that the lower envelope decided by itself.
  pub readonly squeezed: Size = 0,
  // The calls of the log density, including those that found the starting points.
  pub readonly evaluations: Size,
  pub readonly start_evaluations: Size,
}
  claim @accepted + @rejected == @proposals
  claim @squeezed <= @accepted

// The share of proposals that were accepted, or none before the first.
pub fn Figures.acceptance_rate(self) -> F64? {
  if @proposals == 0 { none } else { F64(@accepted) / F64(@proposals) }
}

// How many more proposals got past the lower envelope than there have been evaluations.
pub spec fn Figures.spare_evaluations(self) -> Int {
  (@proposals - @squeezed) - (@evaluations - @start_evaluations)
}

// Lets a claim be made once for all of the figures.
internal type Figure = proposals | accepted | rejected | squeezed | evaluations | start_evaluations

internal spec fn Figures.count(self, figure: Figure) -> Int {
  match figure {
    :proposals => @proposals
    :accepted => @accepted
    :rejected => @rejected
    :squeezed => @squeezed
    :evaluations => @evaluations
    :start_evaluations => @start_evaluations
  }
}

internal fn Figures.new(start_evaluations: Size) -> Figures {
  Figures { evaluations: start_evaluations, start_evaluations }
}

internal fn Figures.plus(self, other: Figures) -> Figures {
  Figures {
    proposals: total(@proposals, other.proposals),
    accepted: total(@accepted, other.accepted),
    rejected: total(@rejected, other.rejected),
    squeezed: total(@squeezed, other.squeezed),
    evaluations: total(@evaluations, other.evaluations),
    start_evaluations: total(@start_evaluations, other.start_evaluations),
  }
}

fn total(first: Size, second: Size) -> Size {
  Size.of(first + second) else panic("no chain makes 2^56 proposals or evaluations")
}

// A proposal counts as rejected until it's accepted, so the figures add up wherever a call fails.
internal fn Figures.count_proposal(edit self) {
  @proposals += 1
  @rejected += 1
}

internal fn Figures.count_acceptance(edit self) {
  proved require @rejected >= 1

  @rejected = Size.of(@rejected - 1) else panic("the proposal has been counted")
  @accepted += 1
}

internal fn Figures.count_squeeze(edit self) {
  proved require @rejected >= 1

  @count_acceptance()
  @squeezed += 1
}

internal fn Figures.count_evaluation(edit self) { @evaluations += 1 }
