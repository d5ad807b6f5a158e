// What the server saves, and the rules that it follows. Rows are held in memory, and each change is
// synced to a log on disk before the reply is sent.
//
// Each part has one subject's saved types and rules. A rule's condition is tested on every row that
// changes. Its `was` is none for a row that's being added, and its `now` for one that's being
// removed.
import time
import server/members
import server/private_rows { Private }
import server/saved_state { Tx }
import server/store
import ../share/content { Content, are_numbered, have_valid_numbers }
import ../share/problems { Tally }
import ../share/region { Region }
import ../share/rule { Rule }
import ./allowance
import ./roles { Role }

part state/accounts
part state/allowances
part state/approvals
part state/copies
part state/histories
part state/tax_tables

pub type State {
  // By user id. Show these to others, and not email addresses.
  pub names: store.Table<Text, UserName> = store.Table(),

  // By the id of someone who has yet to accept, the id of the admin who last invited them. An
  // invitation that an earlier build sent has no row.
  pub senders: store.Table<Text, Text, store.InMemory, SenderIndexes> = store.Table(),

  // By id. A row's owner is the table's author.
  pub tables: store.Table<Text, Private<TaxTable>, store.InMemory, TableIndexes> = store.Table(),

  // By the table's id and the entry's number, from 1. These rows' owner is the author too.
  pub history: store.Table<(Text, Int), Private<Entry>> = store.Table(),

  // By a copy's id, the id of the table that it was made from, which may since have been deleted.
  // This is apart from `tables`, since an index can't look inside a private row.
  pub origins: store.Table<Text, Text, store.InMemory, OriginIndexes> = store.Table(),

  pub usage: store.Table<Text, Usage> = store.Table(),  // by user id
}

pub State is store.Tables

pub spec fn State.content_of(self, id: Str) -> Content? { inside(try @tables.row(id)).content }

// What a proof about a change may take for granted of the rows that it starts from.
pub spec fn State.is_valid(self) -> Bool {
  opaque
  (every id: Text {
    if @tables.row(id) is some(row) { inside(row).content.is_well_numbered() }
  })
    and every key: (Text, Int) {
      if @history.row(key) is some(entry) {
        @tables.row(key.0) is some(row)
          and are_numbered(inside(entry).rules, inside(row).content.rules_made)
      }
    }
}

fn State.has_valid_rows(self) -> Bool {
  claim if result { @is_valid() }

  @tables.all().keys().all(id => is_well_numbered(@tables.get(id)))
    and @history.all().keys().all(key => {
      (some(entry), some(row)) = (@history.get(key), @tables.get(key.0)) else return false
      have_valid_numbers(inside(entry).rules, inside(row).content.rules_made)
    })
}

pub proof fn new_state_is_valid() { claim State {}.is_valid() }

pub const database = saved_state.Database<State>.new()

// Users sign in with an email address that they've shown is theirs. Their session is in a cookie.
pub const store_options: saved_state.Options = saved_state.Options {
  members: members.Options {
    token_transport: :cookie,
    names: :confirmed_emails,
    // So that an admin who leaves can be removed by another.
    top_role: Role.admin.rank(),
  },
}

pub State is saved_state.Stored {
  keeps_members = true
  keeps_jobs = true
  staff_role = Role.admin.rank()  // The lowest rank for an export that takes `Staff`.

  // This runs after every change, whichever mutation, job or sign-up made it. If a rule is broken,
  // nothing is saved.
  fn rules(before: State, after: State, edit tx: Tx) {
    // A new table won't compile until it's listed here, so that its rules aren't forgotten.
    State { names: _, senders: _, tables, history: _, origins: _, usage: _ } = after

    check_account_rules(before, after, edit tx)
    check_table_rules(before, after, edit tx)
    check_approval_rules(before, after, edit tx)
    check_history_rules(before, after, edit tx)
    check_copy_rules(before, after, edit tx)
    check_allowance_rules(before, after, edit tx)

    // No mutation gives two rules or two tests one number, or leaves an entry without its table.
    if not tx.skips_proof {
      proved require if before.is_valid() { after.is_valid() }

      // Testing this would run the finder twice for each edit, so it's only proved.
      proved require every id: Text { keeps_tally_right(before.tables.row(id), tables.row(id)) }
    }
  }

  // A release also tests these on the rows that it starts with.
  fn invariants(before: State, after: State, edit checks: saved_state.Checks) {
    kept_soundness = checks.keeps_rule(
      "an approval is of the current revision, which has no gap, conflict or failing test",
      after.tables.all_changes(before.tables, (_, _, now) => approval_is_sound(now)),
    )
    proved require kept_soundness

    checks.guard_rule(
      "no two of a table's rules or tests share a number",
      after.tables.all_changes(before.tables, (_, _, now) => is_well_numbered(now)),
    )

    // `before` is empty at a start, which is the one time that a full store has every row read.
    starts_valid = before.tables.size() > 0 or after.has_valid_rows()
    checks.guard_rule(
      "each entry has a table, which has given out its rules' numbers",
      starts_valid,
    )
    proved require if before.is_valid() and starts_valid and checks.have_passed() {
      after.is_valid()
    }
  }
}

// The rules have to see every row, whoever makes the change.
pub fn inside<T>(row: Private<T>) -> read T {
  from row

  row.read(private_rows.read_as(row.owner)) else never
}
