fn words(branch: coordinator.BranchFate?, pause: coordinator.Pause?) -> Text {
  describe_loss(Loss { branch, pause }, names_machine: false).unquoted()
}

test "a loss is worded for the branch first, and then for the worker" {
  expect words(none, none) == ""
  expect words(none, :lasting(2s)) == ", and waits 2s to start again"
  expect words(none, :until_named) == ", and won't be started again unless another is ready"
  expect words(:last_attempt([]), none) == ", and that was the last attempt at /"
  expect words(:retry(List.filled(40, 7)), :lasting(1s))
    == ", so {"/7".repeat(40)} is waiting again. The worker waits 1s to start again"
}
