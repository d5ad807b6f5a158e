// Breaks each rule on names and invitations, with the helpers in src/state.tests.

test "only an admin can set someone else's name" {
  refused = "only an admin can set someone else's name"
  expect ruling("ann", current => current.names.put("ann", "Ann")) == allowed
  expect ruling("bo", current => current.names.put("ann", "Ann")) == refused
  expect ruling("bo", :admin, current => current.names.put("ann", "Ann")) == allowed
}

// A test's change has no accounts, so here nobody is an active admin.
test "an open invitation is in the name of its sender, who is an active admin" {
  expect ruling("bo", :admin, current => current.senders.put("pat", "eve"))
    == "an open invitation is in the name of whoever last sent it"
  expect ruling("eve", :admin, current => current.senders.put("pat", "eve"))
    == "an open invitation's sender is an active admin"
}
