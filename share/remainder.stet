// What remains unexplained. The two directions are kept apart, so that a loss in one place can't
// hide behind a surplus in another.
pub data Remainder { lost: Int = 0, extra: Int = 0 }

pub fn Remainder.add(edit self, signed: Int) {
  claim @lost - @extra == old @lost - old @extra + signed
  claim @lost + @extra == old @lost + old @extra + signed.abs()

  if signed > 0 { @lost += signed } else { @extra -= signed }
}

pub fn Remainder.total(self) -> Int { @lost + @extra }

// With counts missing, the total is only a lower limit, and a zero would say nothing.
pub fn Remainder.known_total(self, is_complete: Bool) -> Int? {
  if is_complete or @total() > 0 { @total() } else { none }
}
