// The patterns of --exclude, in which `*` stands for any run of bytes.
import system
import ./names

// Whether one of the patterns matches the last name in the path.
pub fn excludes(patterns: [Text], path: Str) -> Bool {
  claim result == is_excluded(path, patterns)

  if patterns.is_empty() { return false }
  parts = path.split('/').list()
  name = system.raw_name_bytes(parts[parts.size - 1])
  patterns.any(pattern => matches(system.raw_name_bytes(pattern), name))
}

// It never goes back to try again, so many stars take no longer than other bytes do.
fn matches(pattern: [u8], name: [u8]) -> Bool {
  claim result == stands_for(pattern, name)

  // Whether the end of the pattern that's been read matches the name from each position on.
  var fits = List.filled_by(name.size + 1, at => at == name.size)
  for index, byte in reverse pattern {
    invariant every from, fit in fits { fit == stands_for(pattern[index..], name[from..]) }

    if byte == '*' {
      for at in reverse 0..name.size {
        invariant every from, fit in fits {
          fit == stands_for(pattern[if from >= at { index } else { index + 1 }..], name[from..])
        }

        fits[at] = fits[at] or fits[at + 1]
      }
    } else {
      for at in 0..name.size { fits[at] = name[at] == byte and fits[at + 1] }

      fits[name.size] = false
    }
  }

  fits[0]
}

// What a pattern means, for the claims

pub spec fn is_excluded(path: [u8], patterns: [Text]) -> Bool {
  any pattern in patterns {
    stands_for(system.unescaped_name(pattern), system.unescaped_name(names.last_name(path)))
  }
}

spec fn stands_for(pattern: [u8], name: [u8]) -> Bool {
  decreases pattern.size + name.size

  if pattern.size == 0 { return name.size == 0 }
  if pattern[0] == '*' {
    stands_for(pattern[1..], name) or (name.size > 0 and stands_for(pattern, name[1..]))
  } else {
    name.size > 0 and name[0] == pattern[0] and stands_for(pattern[1..], name[1..])
  }
}
