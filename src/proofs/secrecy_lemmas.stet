// The steps behind the proofs in secrecy.stet.
part of secrecy

import ../access

proof fn same_seat(db: State, other: State, user: User, id: Text) {
  claim if agree_on(db, other, user, id) {
    if access.find_seat(db, user, id) returns first {
      if access.find_seat(other, user, id) returns second { identical(first, second) }
    }
  }
}

// Whether whatever `db` lists for this id is in the other State's walk too, and is the same there.
spec fn is_matched(db: State, other: State, user: User, id: Text, other_ids: [Text]) -> Bool {
  found = training.find(db, user, id)
  found is none or (other_ids.has(id) and identical(found, training.find(other, user, id)))
}

// Two walks give the same list if they go in the same order, and agree wherever either finds
// something.
proof fn same_finds<T: Exact>(a: [Text], b: [Text], f: fn(Text) -> T?, g: fn(Text) -> T?) {
  require a.strictly_sorted((x, y) => x > y) and b.strictly_sorted((x, y) => x > y)
  require every id in a { f(id) is none or (b.has(id) and identical(f(id), g(id))) }
  require every id in b { g(id) is none or (a.has(id) and identical(f(id), g(id))) }
  claim identical(a.filter_map(f), b.filter_map(g))
  decreases a.size + b.size

  if a.last() is some(x) and f(x) is none {
    same_finds(a[..a.size - 1], b, f, g)
  } else if b.last() is some(y) and g(y) is none {
    same_finds(a, b[..b.size - 1], f, g)
  } else if a.size > 0 and b.size > 0 {
    prove a[a.size - 1] == b[b.size - 1]
    same_finds(a[..a.size - 1], b[..b.size - 1], f, g)
  }
}
