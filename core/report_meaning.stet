// What a report's private fields mean, for the claims. None of this is compiled.

part of report

// Whether the two differ in nothing but their jobs.
pub spec fn Report.shares_laws_with(self, other: Report<T>) -> Bool {
  identical(self, Report { ..other, jobs: @jobs })
}

// Each value, with the identity or the inverse that a move uses for it.
pub spec fn Report.found_for(self, move: Move, operation: Operation) -> [(T, T)] {
  if @finding(move.law, move.subject(operation)) is some(found) { found.witnesses } else { [] }
}

// Whether it lists each wrong answer of the inverse for `op`, and makes none up.
pub spec fn Report.knows_wrong_inverses(
  self,
  op: Operation,
  equal: pure fn(T, T) -> Bool,
  apply: pure fn(Operation, T, T) -> T?,
  invert: pure fn(Operation, T) -> T?,
) -> Bool {
  lists_wrong_inverses(
    @wrong_inverses,
    op,
    @values,
    @identity(op),
    @identity(op.other()),
    equal,
    apply,
    invert,
  )
}

// Whether a move that the laws allow always works, or else has one of these mishaps.
spec fn Report.works_or_has_mishap(
  self,
  move: Move,
  operation: Operation,
  mishaps: [Mishap<T>],
  equal: pure fn(T, T) -> Bool,
  apply: pure fn(Operation, T, T) -> T?,
) -> Bool {
  not is_allowed(move.shortcut, operation, (law, op) => @has_passed(law, op))
    or always_works(move, operation, @found_for(move, operation), @values, equal, apply)
    or any mishap in mishaps { mishap.move == move and mishap.operation == operation }
}
