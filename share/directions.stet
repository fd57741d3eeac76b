// The way that a gap points, or an explanation of it.
pub type Direction = lost | extra

pub fn direction_of(gap: Int) -> Direction {
  if gap < 0 { :extra } else { :lost }
}
