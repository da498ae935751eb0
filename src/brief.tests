import ./helpers/samples { brief_of }

test "each obstacle begins at its limit" {
  expect brief_of(7, 5, [1, 5]).obstacle() is none
  expect brief_of(7, 7, [1, 6]).obstacle() is none
  expect brief_of(7, 6, [1, 6]).obstacle() == :too_long(6)
  expect brief_of(7, 5, [2, 4]).obstacle() is none
  expect brief_of(8, 5, [2, 4]).obstacle() == :out_of_step(2)
  expect brief_of(129, 5, [1, 2]).obstacle() is none
  expect brief_of(130, 5, [1, 2]).obstacle() == :too_wide
  expect brief_of(20, 20, List.filled(64, 1)).obstacle() is none
  expect brief_of(20, 20, List.filled(65, 1)).obstacle() == :too_many_planks
}
