// Scenes about joining by an admin's invitation, and how long one lasts.
import tasks
import test_tabs { css, open_tab }
import server/scenarios { anonymous, checkpoint, kill, start, wait }
import ./account
import ./helpers/accounts {
  accept, id_of, invited, link_from, mailed_code, sign_in_by_form, signed_in,
}
import ./main { play }
import ./people
import ./reset
import ./roles { Role }

with scenarios

test "a visitor can't create an account, and is told to ask an admin" with test_tabs {
  play(() => {
    since = checkpoint()
    joining = Server.account.join(
      "ann",
      "ann@example.com",
      "a-password",
      each(none, some("k7qm-2x9d-ht4b")),
    )
    expect anonymous().send(joining) fails e
      and e.message.starts_with("You need an invitation to join.")

    // Nor does asking for a link to choose a password make her one.
    anonymous().send(Server.reset.send_link("ann@example.com"))
    wait(1m)
    expect since.outgoing_calls("MAIL").is_empty()
    expect signed_in("admin").send(Server.people.list()).size == 1

    tab = open_tab("/")
    expect tab.texts(css("button, a")) == ["Sign in", "Forgot your password?"]
    expect tab.is_visible("New here? Ask an admin to invite you.")
  })
}

test "someone whom an admin invites follows the link, sets a password and starts a table"
    with test_tabs {
  play(() => {
    (office, since) = (signed_in("admin").open_tab("/people"), checkpoint())
    office.type("Their name", "ann")
    office.type("Their email", "ann@example.com")
    office.type("Their role", "author")
    office.click("Invite")

    tab = open_tab("/reset#{mailed_code("ann", since)}")
    tab.type("Password", "a-password")
    tab.click("Set password")
    tab.click("Sign in with it")
    sign_in_by_form(tab, "ann", "a-password")
    tab.click("New table")
    tab.type("Title", "Levy")
    tab.click("Start the table")
    expect tab.is_visible("By ann · revision 1") and tab.is_visible("· author")
  })
}

test "an admin's open invitations end when she's disabled or demoted, and don't come back"
    with test_tabs {
  play(() => {
    (boss, (eve, _)) = (signed_in("admin"), invited("eve", :admin))
    pats = link_from(eve, "pat", :admin)
    accept(link_from(eve, "quinn"))
    umas = link_from(boss, "uma")
    _ = link_from(eve, "val")
    vals = link_from(boss, "val")
    kill()
    start([])

    (removal, reversal) = each(
      ("Disable eve@example.com", "Enable eve@example.com"),
      ("Make eve@example.com reviewer", "Make eve@example.com admin"),
    )
    office = boss.open_tab("/people")
    office.click(removal)
    expect accept(pats) fails e and e.code == "bad-link"
    expect office.count(css(".list li", showing: "pat")) == 0 and office.count(css(".list li")) == 5
    for code in [umas, vals] { accept(code) }
    for name in ["quinn", "uma", "val"] {
      expect signed_in(name).send(Server.account.me()).name == name
    }

    office.click(reversal)
    expect accept(pats) fails e and e.code == "bad-link"
    accept(link_from(boss, "pat"))
    expect signed_in("pat").send(Server.account.me()).role is :author
  })
}

test "an invitation that has expired stays listed, until its sender is disabled" with test_tabs {
  play(() => {
    pats = link_from(invited("eve", :admin).0, "pat")
    wait(8 * 24h)
    expect accept(pats) fails e and e.code == "bad-link"
    office = signed_in("admin").open_tab("/people")
    expect office.texts(css(".list li:has([aria-label='Delete pat@example.com']) small"))
      == ["author, invited"]
    office.click("Disable eve@example.com")
    expect office.count(css(".list li", showing: "pat")) == 0 and office.count(css(".list li")) == 2
  })
}

test "an invitation that races its sender's disabling or demotion is never left open" {
  play(() => {
    (boss, (eve, eve_id)) = (signed_in("admin"), invited("eve", :admin))
    (pats, is_demoted, first_turn) = (link_from(eve, "pat", :admin), each(false, true), each(0..3))
    simulate(only: [], () => {
      statuses = tasks.map_index(3, turn => match (turn + first_turn) % 3 {
        0 => anonymous().post_call(Server.reset.set_password(pats, "a-password")).status()
        1 => eve.post_call(Server.people.invite("val", "val@example.com", :admin)).status()
        2 if is_demoted => boss.post_call(Server.people.set_role(eve_id, :author)).status()
        else => boss.post_call(Server.people.set_disabled(eve_id, true)).status()
      })

      // Pat stays just if he was told that he had joined.
      everyone = boss.send(Server.people.list())
      expect statuses[(5 - first_turn) % 3] == 200 and not everyone.any(it => it.is_invited)
      expect everyone.any(it => it.name == "pat") == (statuses[(3 - first_turn) % 3] == 200)
    })
  })
}

// ## Against a plain model

// Admins invite people and change each other's accounts, and after each step the People screen's
// list is compared with the model.

type Who = admin | eve | pat | val
type Pick = Int where 0 <= it <= 3

// The pick is of the admin who does it, from those who are active then.
type Step = by(Pick, Who, Action) | accept(Who) | crash
type Action = invite(Role) | set_role(Role) | disable | enable | delete
type Steps = List<Step> where it.size <= 10

// `sender` is none once they've joined, and `link` is the one that should work.
data Account {
  who: Who,
  role: Role,
  is_disabled: Bool = false,
  sender: Who? = none,
  link: Text? = none,
}

fn active_admins(accounts: [Account]) -> List<Who> {
  accounts
    .filter(it => it.role is :admin and not it.is_disabled and it.sender is none)
    .map(it => it.who)
}

// Does what the People screen offers, on the server and in the model. Returns any link that's sent.
fn act(edit accounts: List<Account>, by: Who, who: Who, action: Action) -> Text? {
  (admin, at) = (signed_in(by.name), accounts.find_where(it => it.who == who))
  if action is :invite(role) {
    if at is some(i) {
      if accounts[i].sender is none or accounts[i].is_disabled { return none }
      _ = accounts.remove(i)
    }

    link = link_from(admin, who.name, role)
    accounts.push(Account { who, role, sender: by, link })
    return link
  }

  i = try at
  id = id_of(admin, who.name)
  match action {
    :set_role(role) => {
      admin.send(Server.people.set_role(id, role))
      accounts[i].role = role
    }
    :disable => {
      admin.send(Server.people.set_disabled(id, true))
      (accounts[i].is_disabled, accounts[i].link) = (true, none)
    }
    :enable => {
      admin.send(Server.people.set_disabled(id, false))
      accounts[i].is_disabled = false
    }
    :delete if accounts[i].sender is not none => {
      admin.send(Server.people.withdraw(id))
      _ = accounts.remove(i)
    }
    else => {}
  }

  none
}

test "an invitation lasts just as long as its last sender is an active admin" (
  steps: Steps,
  is_demoted: Bool,
) {
  set_time_limit(5m)
  play(() => {
    _ = invited("eve", :admin)
    var accounts: List<Account> = [
      Account { who: :admin, role: :admin },
      Account { who: :eve, role: :admin },
    ]
    var links = List<Text>()

    // Few drawn steps would both send an invitation and end it, so every run begins with some, and
    // ends with one admin left.
    opening: List<Step> = [:by(1, :pat, :invite(:admin)), :by(0, :val, :invite(:author))]
    removal: Action = if is_demoted { :set_role(:reviewer) } else { :disable }
    for step in opening + steps + Who.all.reversed().map(who => Step.by(0, who, removal)) {
      match step {
        :by(pick, who, action) => {
          admins = active_admins(accounts).filter(it => it != who)
          if admins.is_empty() { continue }
          if act(edit accounts, admins[pick % admins.size], who, action) is some(link) {
            links.push(link)
          }
        }
        :accept(who) => for edit it in accounts {
          if it.who == who and it.link is some(link) {
            accept(link)
            (it.sender, it.link) = (none, none)
          }
        }
        :crash => {
          kill()
          start([])
        }
      }

      admins = active_admins(accounts)
      accounts.retain(it => it.sender.map(sender => admins.has(sender)) else true)
      listed = signed_in(admins[0].name).send(Server.people.list())
      expect listed.map(it => (it.email, it.role.name, it.is_invited, it.is_disabled)).sorted()
        == accounts
          .map(
            it => ("{it.who.name}@example.com", it.role.name, it.sender is not none, it.is_disabled)
          )
          .sorted()
    }

    for link in links {
      if accounts.any(it => it.link == link) {
        accept(link)
      } else {
        expect accept(link) fails e and e.code == "bad-link"
      }
    }
  })
}
