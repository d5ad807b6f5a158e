// What the server saves, and the rules that it follows. Rows are held in memory, and each change is
// synced to a log on disk before the reply is sent.
import time
import server/members
import server/private_rows { Private }
import server/saved_state { Tx }
import server/store
import ../share/content { Content, are_numbered, have_valid_numbers }
import ../share/problems { Tally }
import ../share/region { Region }
import ../share/rule { Rule }
import ./allowance
import ./roles { Role }
import ./table_rules { Row, inside, is_reviewer_of }

part state/accounts, state/allowances, state/copies

pub data Approval { reviewer_id: Text, revision: Int, at: Moment }

// Who approved which revision, and what it said. `content` is none if an earlier build didn't keep
// it.
pub data Vetted { reviewer_id: Text, revision: Int, content: Content? }

// It's `unrecorded` in a table that an earlier build saved, where only the history can tell.
pub type Cancelled = unrecorded | recorded(Vetted?)

pub data TaxTable {
  content: Content,
  revision: Int = 1,  // This goes up with each edit.
  changed_at: Moment,
  approval: Approval? = none,

  // This outlasts its approval, even one that's withdrawn. A table that has it is kept on record.
  last_approved: Content? = none,

  // The last approval that an edit cancelled, which nobody can withdraw any more.
  last_cancelled: Cancelled = :unrecorded,

  // This saves the list of tables from searching each one whenever it's shown. It decides nothing.
  tally: Tally = Tally {},
}

// Returns the approval that's in force.
pub fn TaxTable.vetted(self) -> Vetted? {
  @approval.map(it => Vetted {
    reviewer_id: it.reviewer_id,
    revision: it.revision,
    content: @content,
  })
}

// One change to a table. `removed` and `added` are lines of the table, as they were worded then.
// `scope` and `rules` are how the change left them, so that the author can go back.
pub data Entry {
  actor_id: Text,
  at: Moment,
  summary: Text,
  revision: Int,
  removed: List<Text> = [],
  added: List<Text> = [],
  cancelled_approval: Bool = false,
  scope: Region,
  rules: List<Rule> = [],
}

pub data TableIndexes { author: store.Index<Text> }

pub TableIndexes is store.Indexes<Text, Private<TaxTable>> {
  fn add_keys(edit self, _id: Text, row: Private<TaxTable>) { @author.add(row.owner) }
}

pub type State {
  // By user id. Show these to others, and not email addresses.
  pub names: store.Table<Text, UserName> = store.Table(),

  // By the id of someone who has yet to accept, the id of the admin who last invited them. An
  // invitation that an earlier build sent has no row.
  pub senders: store.Table<Text, Text, store.InMemory, SenderIndexes> = store.Table(),

  // By id. A row's owner is the table's author.
  pub tables: store.Table<Text, Private<TaxTable>, store.InMemory, TableIndexes> = store.Table(),

  // By the table's id and the entry's number, from 1. These rows' owner is the author too.
  pub history: store.Table<(Text, Int), Private<Entry>> = store.Table(),

  // By a copy's id, the id of the table that it was made from, which may since have been deleted.
  // This is apart from `tables`, since an index can't look inside a private row.
  pub origins: store.Table<Text, Text, store.InMemory, OriginIndexes> = store.Table(),

  pub usage: store.Table<Text, Usage> = store.Table(),  // by user id
}

pub State is store.Tables

pub spec fn State.content_of(self, id: Str) -> Content? { inside(try @tables.row(id)).content }

// What a proof about a change may take for granted of the rows that it starts from.
pub spec fn State.is_valid(self) -> Bool {
  opaque
  (every id: Text {
    if @tables.row(id) is some(row) { inside(row).content.is_well_numbered() }
  })
    and every key: (Text, Int) {
      if @history.row(key) is some(entry) {
        @tables.row(key.0) is some(row)
          and are_numbered(inside(entry).rules, inside(row).content.rules_made)
      }
    }
}

fn State.has_valid_rows(self) -> Bool {
  claim if result { @is_valid() }

  @tables.all().keys().all(id => table_rules.is_well_numbered(@tables.get(id)))
    and @history.all().keys().all(key => {
      (some(entry), some(row)) = (@history.get(key), @tables.get(key.0)) else return false
      have_valid_numbers(inside(entry).rules, inside(row).content.rules_made)
    })
}

pub proof fn new_state_is_valid() { claim State {}.is_valid() }

pub const database = saved_state.Database<State>.new()

// Users sign in with an email address that they've shown is theirs. Their session is in a cookie.
pub const store_options: saved_state.Options = saved_state.Options {
  members: members.Options {
    token_transport: :cookie,
    names: :confirmed_emails,
    // So that an admin who leaves can be removed by another.
    top_role: Role.admin.rank(),
  },
}

pub State is saved_state.Stored {
  keeps_members = true
  keeps_jobs = true
  staff_role = Role.admin.rank()  // The lowest rank for an export that takes `Staff`.

  // This runs after every change, whichever mutation, job or sign-up made it. If a rule is broken,
  // nothing is saved.
  fn rules(before: State, after: State, edit tx: Tx) {
    State { names: _, senders: _, tables, history, origins: _, usage: _ } = after

    check_account_rules(before, after, edit tx)

    kept_author = tx.keeps_rule(
      "a table's author is whoever started it",
      tables.all_changes(before.tables, (_, was, now) => table_rules.keeps_author(was, now, tx)),
    )
    proved require kept_author

    kept_drafting = tx.keeps_rule(
      "only its author drafts or deletes a table",
      tables.all_changes(
        before.tables,
        (_, was, now) => table_rules.only_author_drafts(was, now, tx),
      ),
    )
    proved require kept_drafting

    kept_testing = tx.keeps_rule(
      "only a reviewer sets or removes tests, and never for her own table",
      tables.all_changes(
        before.tables,
        (_, was, now) => table_rules.only_reviewer_tests(was, now, tx),
      ),
    )
    proved require kept_testing

    kept_approving = tx.keeps_rule(
      "only a reviewer gives or withdraws an approval, and never for her own table",
      tables.all_changes(
        before.tables,
        (_, was, now) => table_rules.only_reviewer_approves(was, now, tx),
      ),
    )
    proved require kept_approving

    kept_cancelling = tx.keeps_rule(
      "any edit makes a new revision, and cancels an approval",
      tables.all_changes(
        before.tables,
        (_, was, now) => table_rules.edit_cancels_approval(was, now),
      ),
    )
    proved require kept_cancelling

    kept_approved = tx.keeps_rule(
      "a table that has ever been approved is kept",
      tables.all_changes(
        before.tables,
        (_, was, now) => table_rules.approved_table_is_kept(was, now),
      ),
    )
    proved require kept_approved

    kept_last_approved = tx.keeps_rule(
      "only an approval changes what was last approved",
      tables.all_changes(
        before.tables,
        (_, was, now) => table_rules.only_approval_sets_last_approved(was, now),
      ),
    )
    proved require kept_last_approved

    kept_last_cancelled = tx.keeps_rule(
      "a table keeps the last approval that an edit cancelled",
      tables.all_changes(
        before.tables,
        (_, was, now) => table_rules.keeps_last_cancelled(was, now),
      ),
    )
    proved require kept_last_cancelled

    is_recorded = tables.all_changes(before.tables, (id, _, now) => {
      now is none or history.count_under(id) > before.history.count_under(id)
    })

    kept_record = tx.keeps_rule("every change to a table adds to its history", is_recorded)
    proved require kept_record

    is_fixed = history.all_changes(before.history, (key, was, now) => {
      was is none or (now is none and not tables.has(key.0))
    })

    kept_history =
      tx.keeps_rule("a history is never rewritten, and only goes with its table", is_fixed)
    proved require kept_history

    is_true = history.all_changes(before.history, (key, _, now) => {
      (id, number) = key
      entry = now else return true
      number == before.history.count_under(id) + 1
        and table_rules.is_true_record(entry, before.tables.get(id), tables.get(id), tx)
    })

    kept_truth =
      tx.keeps_rule("a new entry says who changed its table, and how they left it", is_true)
    proved require kept_truth

    check_copy_rules(before, after, edit tx)

    kept_numbers = tx.keeps_rule(
      "a rule's or a test's number is never used again",
      tables.all_changes(
        before.tables,
        (id, was, now) => table_rules.reuses_no_number(id, was, now, before.history),
      ),
    )
    proved require kept_numbers

    kept_limits = tx.keeps_rule(
      "an edit leaves a table with at most 100 rules and 200 tests",
      tables.all_changes(before.tables, (_, was, now) => table_rules.keeps_within_limits(was, now)),
    )
    proved require kept_limits

    check_allowance_rules(before, after, edit tx)

    // No mutation gives two rules or two tests one number, or leaves an entry without its table.
    if not tx.skips_proof {
      proved require if before.is_valid() { after.is_valid() }

      // Testing this would run the finder twice for each edit, so it's only proved.
      proved require every id: Text {
        table_rules.keeps_tally_right(before.tables.row(id), tables.row(id))
      }
    }
  }

  // A release also tests these on the rows that it starts with.
  fn invariants(before: State, after: State, edit checks: saved_state.Checks) {
    kept_soundness = checks.keeps_rule(
      "an approval is of the current revision, which has no gap, conflict or failing test",
      after.tables.all_changes(before.tables, (_, _, now) => table_rules.approval_is_sound(now)),
    )
    proved require kept_soundness

    checks.guard_rule(
      "no two of a table's rules or tests share a number",
      after.tables.all_changes(before.tables, (_, _, now) => table_rules.is_well_numbered(now)),
    )

    // `before` is empty at a start, which is the one time that a full store has every row read.
    starts_valid = before.tables.size() > 0 or after.has_valid_rows()
    checks.guard_rule(
      "each entry has a table, which has given out its rules' numbers",
      starts_valid,
    )
    proved require if before.is_valid() and starts_valid and checks.have_passed() {
      after.is_valid()
    }
  }
}
