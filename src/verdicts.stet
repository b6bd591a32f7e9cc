// The answers to whether the depot was at fault.

pub table Verdict | answer: Str {
  at_fault        | "yes"
  not_at_fault    | "no"
  unclear         | "can't tell"
}
