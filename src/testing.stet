// The test households that reviewers set for other people's tables.
import calls { Edit, Seen }
import server/backend { Tx, User }
import ../share/test_case { Expectation, TestCase }
import ./access
import ./account
import ./revisions
import ./state { State }

export mutation add(user: User, edit db: State, edit tx: Tx, id: Text, expectation: Expectation) {
  opened = access.tax_table(db, user, id, :test)
  content = opened.saved.content.adding_test(expectation, account.name_of(db, user.id))
  revisions.revise(edit db, tx, opened, content, "added T{content.tests_made}")
}

export mutation change(
  user: User,
  edit db: State,
  edit tx: Tx,
  id: Text,
  number: Int,
  expectation: Edit<Expectation>,
) -> Expectation {
  opened = access.tax_table(db, user, id, :test)
  saved = saved_test(opened, number).expectation()
  changed = expectation.over(saved).numbered(number, account.name_of(db, user.id))

  // Saving the test as it was, however it's typed, mustn't put it in this reviewer's name.
  if changed.expectation() != saved {
    content = opened.saved.content.changing_test(changed)
    revisions.revise(edit db, tx, opened, content, "changed T{number}")
  }

  changed.expectation()
}

export mutation remove(user: User, edit db: State, edit tx: Tx, id: Text, seen: Seen<TestCase>) {
  opened = access.tax_table(db, user, id, :test)
  number = seen.value.number
  seen.check_unchanged(saved_test(opened, number))
  content = opened.saved.content.removing_test(number)
  revisions.revise(edit db, tx, opened, content, "removed T{number}")
}

fn saved_test(opened: access.Opened, number: Int) -> TestCase {
  opened.saved.content.test_case(number) else fail calls.invalid("Test T{number} has been removed.")
}
