// Reading tables.
import fields
import server/backend { User }
import ../share/content { Content }
import ./access { Opened }
import ./account
import ./copies { Relative }
import ./redline { Baseline }
import ./state { State, TaxTable, inside }

pub type Status = draft | ready | approved

fn status_of(saved: TaxTable) -> Status {
  if saved.approval is not none { return :approved }
  if saved.tally.is_clear() { :ready } else { :draft }
}

pub data Listed {
  key id: Text,
  title: Text,
  author: Text,
  status: Status,
  rules: Int,
  problems: Text,
  changed_at: Moment,
}

pub Listed is fields.Fields

export query list(user: User, db: State) -> List<Listed> {
  // It lists the tables that the caller may see, and no others.
  claim succeeds and every id: Text {
    (any listed in result { listed.id == id })
      == (db.tables.row(id) is some(row) and access.may(user, :read, row.owner))
  }

  access.visible_tables(db, user).map(opened => Listed {
    id: opened.id,
    title: opened.saved.content.title,
    author: account.name_of(db, opened.author_id),
    status: status_of(opened.saved),
    rules: opened.saved.content.rules.size,
    problems: opened.saved.tally.summary(),
    changed_at: opened.saved.changed_at,
  })
}

// Each edit makes a new revision, so this stands for all that a table said when it was shown.
pub data Stamp { id: Text, revision: Int }

pub fn stamp_of(opened: Opened) -> Stamp {
  Stamp { id: opened.id, revision: opened.saved.revision }
}

// Each edit, approval and withdrawal adds an entry to the history, so this also stands for all that
// had been decided about a table when it was shown.
pub data Standing { id: Text, revision: Int, entries: Int }

pub data Signature { reviewer: Text, at: Moment }

// A table as its screen shows it to one person.
pub data Sheet {
  id: Text,
  revision: Int,
  entries: Int,  // in its history
  author: Text,
  content: Content,
  approval: Signature?,
  baseline: Baseline,
  original: Relative?,
  copies: List<Relative>,
  may_draft: Bool,
  may_test: Bool,
  may_approve: Bool,
}

export query one(user: User, db: State, id: Text) -> Sheet {
  // A reviewer is sent what's saved under the revision that she'd approve.
  claim if succeeds {
    db.tables.row(id) is some(row)
      and result.id == id
      and result.revision == inside(row).revision
      and result.entries == db.history.count_in(:under(id))
      and result.content == inside(row).content
      and result.baseline.is_right_for(db, inside(row))
      and (result.approval is none) == (inside(row).approval is none)
  }

  claim if succeeds {
    copies.is_original_of(result.original, user, db, id)
      and copies.are_made_from(result.copies, user, db, id)
  }

  opened = access.tax_table(db, user, id, :read)
  Sheet {
    id,
    revision: opened.saved.revision,
    entries: db.history.count_under(id),
    author: account.name_of(db, opened.author_id),
    content: opened.saved.content,
    approval: opened.saved.approval.map(it => Signature {
      reviewer: account.name_of(db, it.reviewer_id),
      at: it.at,
    }),
    baseline: redline.baseline(user, db, opened),
    original: copies.original_of(user, db, opened),
    copies: copies.made_from(user, db, opened),
    may_draft: opened.allows(user, :draft),
    may_test: opened.allows(user, :test),
    may_approve: opened.allows(user, :approve),
  }
}
