// The answers to whether the depot was at fault.

// Of several answers, the one with the most blame stands.
pub table Verdict | answer: Str  | blame: Int {
  at_fault        | "yes"        | 2
  not_at_fault    | "no"         | 0
  unclear         | "can't tell" | 1
}
