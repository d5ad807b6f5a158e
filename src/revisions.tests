// Three people work on one table at a time, and after each step the server is compared with a plain
// model.
import calls { CallError }
import server/scenarios { TestClient, kill }
import ../share/percent { Percent }
import ../share/region { box }
import ../share/rule { Outcome }
import ./helpers/accounts { joined, reviewer }
import ./helpers/actions {
  add_rule_to, add_test, approve_now, change_outcome, copy_table, go_back, remove_rule_from,
  remove_test, sheet_of, start_table, withdraw_now,
}
import ./history
import ./main { play }
import ./tables

// Ann is the author, and the others are reviewers.
type Person = ann | rita | sam
type Pick = Int where 0 <= it <= 5

type Move =
  | add_rule(is_taxed: Bool)
  | flip_rule(Pick)
  | remove_rule(Pick)
  | go_back(Pick)
  | add_test(is_taxed: Bool)
  | add_test_by_amount(is_taxed: Bool)
  | remove_test(Pick)
  | approve
  | withdraw

// A move is usually made by someone who may make it, or few runs would get as far as an approval.
// At `next_year`, Ann copies the table, and everyone goes on in the copy.
type Step = by_rights(Move, is_sam: Bool) | by(Person, Move) | crash | next_year
type Steps = List<Step> where it.size <= 16

// Each rule covers everyone, so a rule or a test is just its number and whether it taxes.
data Draft { rules: List<(Int, Bool)> = [], tests: List<(Int, Bool)> = [] }

data Given { by: Person, revision: Int, draft: Draft, is_withdrawn: Bool = false }

data Model {
  draft: Draft = Draft {},
  rules_made: Int = 0,
  tests_made: Int = 0,
  revision: Int = 1,
  approver: Person? = none,
  approvals: List<Given> = [],
  history: List<(Person, Int, Draft)> = [(:ann, 1, Draft {})],
}

fn Move.is_drafting(self) -> Bool {
  self is :add_rule(_) | :flip_rule(_) | :remove_rule(_) | :go_back(_)
}

fn Model.is_ready(self) -> Bool {
  (_, is_taxed) = @draft.rules.first() else return false
  (@draft.rules + @draft.tests).all(it => it.1 == is_taxed)
}

// Returns false if the move should be refused.
fn Model.make(edit self, person: Person, move: Move) -> Bool {
  if move.is_drafting() != (person is :ann) { return false }
  (was, was_approver) = (copy @draft, @approver)
  match move {
    :add_rule(is_taxed) => {
      @rules_made += 1
      @draft.rules.push((@rules_made, is_taxed))
    }
    :flip_rule(pick) => {
      edit rule = @draft.rules[pick % was.rules.size]
      rule.1 = not rule.1
    }
    :remove_rule(pick) => _ = @draft.rules.remove(pick % was.rules.size)
    :go_back(pick) => @draft.rules = @history[pick % @history.size].2.rules
    :add_test(is_taxed) | :add_test_by_amount(is_taxed) => {
      @tests_made += 1
      @draft.tests.push((@tests_made, is_taxed))
    }
    :remove_test(pick) => _ = @draft.tests.remove(pick % was.tests.size)
    :approve => {
      if @approver is not none or not @is_ready() { return false }
      @approver = person
      @approvals.push(Given { by: person, revision: @revision, draft: @draft })
    }
    :withdraw => {
      @approver = none
      @approvals[@approvals.size - 1].is_withdrawn = true
    }
  }

  if @draft != was {
    @revision += 1
    @approver = none
  }

  if @draft != was or @approver != was_approver { @history.push((person, @revision, @draft)) }
  true
}

fn Model.copied(self) -> Model {
  draft = Draft { rules: @draft.rules }
  Model { draft, rules_made: @rules_made, history: [(:ann, 1, draft)] }
}

// A screen only has a button for a rule, a test or an approval that's there.
fn Model.offers(self, move: Move) -> Bool {
  match move {
    :flip_rule(_) | :remove_rule(_) => not @draft.rules.is_empty()
    :remove_test(_) => not @draft.tests.is_empty()
    :withdraw => @approver is not none
    else => true
  }
}

fn outcome(is_taxed: Bool) -> Outcome {
  if is_taxed { :rate(Percent(10)) } else { :exempt }
}

fn send(by: TestClient, id: Str, model: Model, move: Move) {
  Draft { rules, tests } = model.draft
  match move {
    :add_rule(is_taxed) => add_rule_to(by, id, box((0, 10_000_000)), outcome(is_taxed))
    :flip_rule(pick) => {
      (number, is_taxed) = rules[pick % rules.size]
      change_outcome(by, id, number, outcome(not is_taxed))
    }
    :remove_rule(pick) => remove_rule_from(by, id, rules[pick % rules.size].0)
    :go_back(pick) => go_back(by, id, pick % model.history.size + 1)
    :add_test(is_taxed) => add_test(by, id, 100, :outcome(outcome(is_taxed)))
    :add_test_by_amount(is_taxed) => add_test(by, id, 100, :amount(if is_taxed { 10 } else { 0 }))
    :remove_test(pick) => remove_test(by, id, tests[pick % tests.size].0)
    :approve => approve_now(by, id)
    :withdraw => withdraw_now(by, id)
  }
}

fn draft_of(content: Content) -> Draft {
  Draft {
    rules: content.rules.map(it => (it.number, it.outcome != :exempt)),
    tests: content.tests.map(it => (it.number, it.expected is not :outcome(:exempt) | :amount(0))),
  }
}

fn compare(reader: TestClient, id: Str, model: Model) {
  sheet = sheet_of(reader, id)
  expect draft_of(sheet.content) == model.draft and sheet.revision == model.revision
  expect sheet.approval?.reviewer == model.approver.map(it => "{it.name}")

  // The redline starts from the latest approval that was never withdrawn.
  standing = model.approvals.last_where(it => not it.is_withdrawn)
  match sheet.baseline {
    :never_approved => expect model.approvals.is_empty()
    :all_withdrawn => expect standing is none and not model.approvals.is_empty()
    :approval(by, revision, content) => expect standing is some(given)
      and (by, revision) == ("{given.by.name}", given.revision)
      and content.map(draft_of) == given.draft
  }

  status = reader.send(Server.tables.list()).filter(it => it.id == id)[0].status
  expect (status is :approved) == (model.approver is not none)
  expect (status is :draft) == not model.is_ready()

  events = reader.send(Server.history.page(id, "")).events.reversed()
  expect events.map(it => (it.actor, it.revision)) == model.history.map(it => ("{it.0.name}", it.1))

  // The lines that the history says were removed and added come to the table as it is now.
  var lines = List<Text>()
  for event in events {
    expect event.removed.all(line => lines.has(line))
    lines = lines.filter(line => not event.removed.has(line)) + event.added
  }

  expect lines.sorted() == wording.lines(sheet.content).sorted()
}

fn play_steps(steps: [Step]) {
  clients = [joined("ann"), reviewer("rita"), reviewer("sam")]
  var id = start_table(clients[0]), model = Model {}, originals = List<(Text, Model)>()
  for step in steps {
    (person, move) = match step {
      :by(who, move) => (who, move)
      :by_rights(move, _) if move.is_drafting() => (Person.ann, move)
      :by_rights(move, is_sam) => (if is_sam { Person.sam } else { Person.rita }, move)
      :crash => {
        kill()
        scenarios.start([])
        compare(clients[0], id, model)
        continue
      }
      :next_year => {
        originals.push((id, model))
        id = copy_table(clients[0], id, "Next year")
        model = model.copied()
        compare(clients[0], id, model)
        continue
      }
    }

    if not model.offers(move) { continue }
    var is_accepted = true
    send(clients[Int(person)], id, model, move) catch CallError {
      kind: :forbidden | :invalid,
      ..,
    } {
      is_accepted = false
    }

    expect is_accepted == model.make(person, move)
    compare(clients[Int(person)], id, model)
  }

  for (original_id, as_left) in originals { compare(clients[0], original_id, as_left) }
}

test "a table, its approval and its history agree with a plain model" (steps: Steps)
    with scenarios {
  set_time_limit(5m)

  // Every run begins with an approval, so that its steps have one to cancel.
  opening: List<Step> = [:by(:ann, :add_rule(false)), :by(:rita, :approve)]
  play(() => play_steps(opening + steps))
}

// A revision has some approvals that are withdrawn, then perhaps one that stands, and then an edit.
type Withdrawals = Int where 0 <= it <= 2
data Round { withdrawals: Withdrawals, ends_approved: Bool, is_sam: Bool, is_edited_by_ann: Bool }
type Rounds = List<Round> where it.size <= 4

fn Round.steps(self) -> List<Step> {
  var moves = List<Move>()
  for _ in 0..@withdrawals { moves.extend([:approve, :withdraw]) }
  if @ends_approved { moves.push(:approve) }
  moves.push(if @is_edited_by_ann { :add_rule(false) } else { :add_test(false) })
  moves.map(move => Step.by_rights(move, is_sam: @is_sam))
}

// Steps that are generated one by one seldom withdraw an approval.
test "any run of approvals, withdrawals and edits agrees with the model" (rounds: Rounds)
    with scenarios {
  set_time_limit(5m)
  opening: List<Step> = [:by(:ann, :add_rule(false))]
  play(() => play_steps(opening + rounds.flat_map(it => it.steps()) + [Step.crash]))
}

// Generated steps seldom build up several rules and tests before they take one away.
test "a long day's work agrees with the model" with scenarios {
  moves: List<Move> = [
    :add_rule(false), :add_rule(true), :add_rule(false), :add_test(false), :add_test(true),
    :add_test(false), :approve, :flip_rule(1), :approve, :remove_test(1), :approve, :remove_rule(1),
    :add_rule(false), :approve, :withdraw, :go_back(3), :add_rule(true), :add_test(true),
    :go_back(0), :approve, :add_rule(true), :remove_test(0), :remove_test(0),
    :add_test_by_amount(true), :approve, :add_test_by_amount(false), :approve,
  ]

  play(() => play_steps(moves.map(move => Step.by_rights(move, is_sam: move is :withdraw))))
}
