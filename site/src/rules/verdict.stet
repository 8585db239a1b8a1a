// What a head of froth is worth.

// `least` is the thinnest head that earns each verdict, in millimeters.
pub table Verdict | least: Int | words: Str {
  flat            | 0          | "Quite flat"
  bubbles         | 1          | "A few bubbles"
  skim            | 15         | "A thin skim"
  proper          | 40         | "A proper head"
  feast           | 80         | "Fit for a feast"
  royal           | 120        | "Fit for a king"
}

pub fn verdict_on(millimeters: Size) -> Verdict {
  Verdict.all.last_where(verdict => verdict.least <= millimeters) else :flat
}

expect verdict_on(0) == :flat and verdict_on(1) == :bubbles
expect verdict_on(79) == :proper and verdict_on(80) == :feast
expect verdict_on(500) == :royal
