// Facts about depth-first order, in which whatever is in a folder comes straight after it.

part of tree

spec fn key(path: [u8]) -> [u8] {
  claim result.size == path.size
  claim every at in 0..path.size {
    result[at] == if path[at] == '/' { 0 } else { path[at] }
  }

  path.map(byte => if byte == '/' { u8(0) } else { byte })
}

spec fn is_before(a: [u8], b: [u8]) -> Bool { key(a).less(key(b)) }

proof fn replace_gives_key(path: [u8]) {
  claim path.replace("/", "\0") == key(path)
  decreases path.size

  if path.find_bytes("/") is some(at) {
    replace_gives_key(path[at + 1..])
    prove every i in 0..at { path[i] != '/' }
    prove key(path) == path[..at] + [0] + key(path[at + 1..])
  } else {
    prove every i in 0..path.size { path[i] != '/' }
  }
}

proof fn key_keeps_prefixes(path: [u8], start: [u8]) {
  require not path.has(0), not start.has(0)

  claim key(path).starts_with(key(start)) == path.starts_with(start)

  if start.size <= path.size {
    prove key(path)[..start.size] == key(path[..start.size])
    if key(path).starts_with(key(start)) {
      prove every at in 0..start.size { path[at] == start[at] } by {
        prove key(path)[at] == key(start)[at]
      }
    }
  }
}

proof fn prefix_is_before(start: [u8], path: [u8]) {
  require path.starts_with(start)

  claim is_before(start, path) == (start.size < path.size)
  claim not is_before(path, start)

  prove key(path)[..start.size] == key(start)

  less_past(key(start), key(path), start.size)
  less_past(key(path), key(start), start.size)
}

// Nothing but keys that start with `start + [0]` can come between `start` and such a key.
proof fn key_between(start: [u8], middle: [u8], end: [u8]) {
  require start.less(middle), not end.less(middle), end.starts_with(start + [0])

  claim middle.starts_with(start + [0])
  decreases start.size

  if start.size > 0 {
    prove end[0] == start[0] and middle[0] == start[0]
    key_between(start[1..], middle[1..], end[1..])
  }
}

proof fn between_is_inside(folder: [u8], middle: [u8], inner: [u8]) {
  require not middle.has(0), not inner.has(0)
  require is_before(folder, middle), not is_before(inner, middle), inner.starts_with(folder + "/")

  claim middle.starts_with(folder + "/")

  prove key(folder + "/") == key(folder) + [0]

  key_keeps_prefixes(inner, folder + "/")
  key_between(key(folder), key(middle), key(inner))
  key_keeps_prefixes(middle, folder + "/")
}

proof fn order_is_total(a: [u8], b: [u8]) {
  require not a.has(0), not b.has(0)

  claim is_before(a, b) or is_before(b, a) or a == b

  key_keeps_prefixes(a, b)
}
