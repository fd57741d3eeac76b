// What remains unexplained. The two directions are kept apart, so that a loss in one place can't
// hide behind a surplus in another.
pub data Remainder { lost: Int = 0, extra: Int = 0 }

pub fn Remainder.add(edit self, signed: Int) {
  claim @lost - @extra == old @lost - old @extra + signed
  claim @lost + @extra == old @lost + old @extra + signed.abs()

  if signed > 0 { @lost += signed } else { @extra -= signed }
}

pub fn Remainder.total(self) -> Int { @lost + @extra }
