test "the list has only words of two to six capital letters, in order and without repeats" {
  expect all.size > 15_000
  expect all.all(word => 2 <= word.size <= 6 and word.bytes.all(letter => letter is 'A'..='Z'))
  for i in 1..all.size {
    expect (all[i - 1].size, all[i - 1][..]) < (all[i].size, all[i][..])
  }
}

test "everyday words are listed, with their endings" {
  for word in "GO BIKE BIKES RODE RIDING VOWELS ROLLED HILLY VAN HARBOR KAYAK".words() {
    expect is_listed(all, word)
  }

  for word in ["", "A", "VKK", "bike", "BIKEZ"] { expect not is_listed(all, word) }
}

test "each letter in the rack can be used only once" {
  expect can_make("KAYAK", "AAKKVY")
  expect not can_make("KAYAK", "AKKVY")
  expect not can_make("KAYAK", "")
}

test "a V and two Ks make nothing" { expect makeable(all, each(2..=6), "VKK").is_empty() }

test "a rack makes just the words of the length that's asked for" {
  expect makeable(all, 3, "TACV") == ["ACT", "CAT", "VAC", "VAT"]
  expect makeable(all, 2, "TACV") == ["AT", "TA"]
  expect makeable(all, 5, "TACV").is_empty()
}

test "the 23 coarse words are all still listed" {
  expect Set.of(coarse).size == 23 and coarse.all(word => is_listed(all, word))
}

test "no coarse word is in alphabetical order, as the letters of a suggested load are" {
  expect not coarse.any(word => word.bytes.is_sorted())
}
