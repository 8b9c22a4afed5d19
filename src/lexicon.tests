test "the list is in alphabetical order, with no repeats" {
  expect listed.size > 3000
  for at in 1..listed.size { expect listed[at - 1] < listed[at] }
  expect listed.all(word => word.size >= 3)
}

test "only whole listed words are found" {
  expect find("cat") == "cat"
  expect find(each("", "ca", "cats", "Cat", "planet", "café")) is none
}

expect starting_with("rive") == ["river", "rivet"]
expect starting_with("zz").is_empty()
expect one_for_each_branch("st") == ["stab", "stem", "stir", "stop", "strap", "stub", "sty"]
expect one_for_each_branch("star") == ["star", "stare", "stark", "start"]
expect one_for_each_branch("").size == 26

test "searching finds what reading the whole list does" {
  beginnings = listed.flat_map(word => List.filled_by(6, size => "{word.first_bytes(size)}"))
  for beginning in Set.of(beginnings + ["aa", "qx", "zzz", "planets"]) {
    matches = listed.filter(word => word.starts_with(beginning))
    expect starting_with(beginning) == matches
    expect branches(beginning) == matches.chunks_by(word => word.get(beginning.size))
  }
}
