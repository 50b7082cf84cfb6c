// Facts about depth-first order, in which whatever is in a folder comes straight after it.

part of tree

spec fn key(path: [u8]) -> [u8] {
  claim result.size == path.size
  claim every at in 0..path.size {
    result[at] == if path[at] == '/' { 0 } else { path[at] }
  }

  path.map(byte => if byte == '/' { u8(0) } else { byte })
}

spec fn is_before(a: [u8], b: [u8]) -> Bool { key(a).less(key(b)) }

proof fn prefix_is_before(start: [u8], path: [u8]) {
  require path.starts_with(start)

  claim is_before(start, path) == (start.size < path.size)
  claim not is_before(path, start)
}

// Nothing but keys that start with `start + [0]` can come between `start` and such a key.
proof fn key_between(start: [u8], middle: [u8], end: [u8]) {
  require start.less(middle), not end.less(middle), end.starts_with(start + [0])

  claim middle.starts_with(start + [0])
  decreases start.size

  if start.size > 0 { key_between(start[1..], middle[1..], end[1..]) }
}

proof fn between_is_inside(folder: [u8], middle: [u8], inner: [u8]) {
  require not middle.has(0), not inner.has(0)
  require is_before(folder, middle), not is_before(inner, middle), inner.starts_with(folder + "/")

  claim middle.starts_with(folder + "/")

  key_between(key(folder), key(middle), key(inner))
}
