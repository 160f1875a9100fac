test "running out of memory isn't reported as agreement" {
  expect explain(:out_of_memory) == "Not confirmed: the old comparer ran out of memory."
}
