// Finds one name that's spelled two ways, such as N'Diaye and Ndiaye.
import unicode
import ./units { Name }

pub data Twins { typed: Name, other: Name }

// A name's key, without its accents and apostrophes.
fn bare(key: Str) -> Text {
  var letters = ""
  for c in unicode.nfd(key).chars {
    if not is_accent(c) and c is not '\'' | '’' { letters.push_char(c) }
  }

  unicode.words(letters).join(" ")
}

// Unicode lists some invisible characters among its marks.
fn is_accent(c: Char) -> Bool {
  unicode.category(c) is :nonspacing_mark and not unicode.is_default_ignorable(c)
}

spec fn are_twins(a: Name, b: Name) -> Bool {
  a.key() != b.key() and bare(a.key()) == bare(b.key())
}

spec fn is_new_twin(name: Name, known: [Name], typed: [Name]) -> Bool {
  (every other in known { other.key() != name.key() })
    and ((any other in known { are_twins(name, other) })
      or (any other in typed { are_twins(name, other) }))
}

// The first typed name that's new and has a twin. A known name always passes, so that a book which
// already has twins can go on.
pub fn find(known: [Name], typed: [Name]) -> Twins? {
  claim (result is not none) == any name in typed { is_new_twin(name, known, typed) }
  claim if result is some(found) {
    are_twins(found.typed, found.other)
      and typed.has(found.typed)
      and (known.has(found.other) or typed.has(found.other))
  }

  var known_keys = Set<Text>(), by_bare_key = Map<Text, Name>()
  for at, name in known {
    invariant every key: Text {
      known_keys.has(key) == any i in 0..at { known[i].key() == key }
    }

    invariant every key in known_keys { by_bare_key.has(bare(key)) }
    invariant every key, held in by_bare_key { bare(held.key()) == key and known.has(held) }

    key = name.key()
    if known_keys.add(key) { _ = by_bare_key.get_or_insert(bare(key), name) }
  }

  for at, name in typed {
    invariant every key, held in by_bare_key {
      bare(held.key()) == key and (known.has(held) or typed.has(held))
    }

    invariant every key in known_keys {
      by_bare_key.get(bare(key)) is some(held) and known_keys.has(held.key())
    }

    invariant every i in 0..at {
      key = typed[i].key()
      known_keys.has(key) or by_bare_key.get(bare(key))?.key() == key
    }

    key = name.key()
    if known_keys.has(key) { continue }
    other = by_bare_key.get_or_insert(bare(key), name)
    if other.key() != key { return Twins { typed: name, other } }
  }

  prove every other in known { known_keys.has(other.key()) }

  none
}
