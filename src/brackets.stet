// Whatever is in round or square brackets is a stage direction. They nest, and either kind closes
// the other.

pub fn is_opening(c: Char) -> Bool { c is '(' | '[' }

// How many brackets are open after `c`, if `depth` were before it. A closing one with none open is
// only punctuation.
pub fn depth_after(c: Char, depth: Size) -> Size {
  if is_opening(c) { depth + 1 } else if c is ')' | ']' and depth > 0 { depth - 1 } else { depth }
}
