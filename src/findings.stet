// Collects a letter's problems. A total inside its own loop meets each bad amount on every pass, so
// a problem is stored only the first time.
import ./problems { Problem }

// `count` includes the repeats, so that a section can tell whether it met any problem at all. So
// does `history`, which only proofs have.
pub type Findings {
  kept: Set<Problem>,
  pub readonly count: Int,
  pub readonly history: ProofOnly<List<Problem>>,
}
  claim @count == @history.size
  claim every problem: Problem { @kept.has(problem) == @history.has(problem) }

pub fn Findings.new() -> Findings { Findings { kept: Set(), count: 0, history: proof_only([]) } }

pub fn Findings.add(edit self, problem: Problem) {
  claim @history == old @history + [problem]

  @kept.add(problem)
  @count += 1
  @history = proof_only(@history + [problem])
}

// Returns the problems in the order that they first arose.
pub fn Findings.each_once(self) -> List<Problem> {
  claim every problem in result { @history.has(problem) }
  claim every problem in @history { result.has(problem) }
  claim result.all_distinct(problem => problem)

  @kept.keys()
}
