test "only the second holder of a key changes anything for another" {
  var keys = Keys.new()
  expect keys.add(1, "a") is none and keys.add(2, "b") is none and not keys.is_duplicate(1)
  expect keys.add(3, "a") == 1 and keys.is_duplicate(1) and keys.is_duplicate(3)
  expect keys.add(4, "a") is none and keys.is_duplicate(4) and not keys.is_duplicate(2)

  expect keys.remove(1) is none and keys.is_duplicate(3) and not keys.is_duplicate(1)
  expect keys.remove(4) == 3 and not keys.is_duplicate(3)
  expect keys.remove(3) is none and keys.remove(3) is none and keys.remove(2) is none
  expect keys.holders.is_empty()
}
