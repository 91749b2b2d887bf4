// Terms and lemmas for the proofs in meeting.stet.
part of meeting

// Each pending line between the first and the last is waiting for the next, which amends it.
spec fn is_chain(pending: [Line]) -> Bool {
  every row in 1..pending.size - 1 { pending[row + 1].depth > pending[row].depth }
}

pub proof fn dominates_part(blocs: [Bloc], lines: [Line], some_lines: [Line]) {
  require every version: Version {
    times_listed(some_lines, version) <= times_listed(lines, version)
  }

  claim every group: Set<Version> {
    if is_dominant(blocs, lines, group) { is_dominant(blocs, some_lines, group) }
  }
}
