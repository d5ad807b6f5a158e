// Admins invite people and change each other's accounts, and after each step the People screen's
// list is compared with a plain model.
import tasks
import server/scenarios { anonymous, kill, start }
import ./helpers/accounts { accept, id_of, invited, link_from, signed_in }
import ./main { play }
import ./people
import ./reset
import ./roles { Role }

with scenarios

type Who = admin | eve | pat | val
type Pick = Int where 0 <= it <= 3

// The pick is of the admin who does it, from those who are active then.
type Step = by(Pick, Who, Action) | accept(Who) | crash
type Action = invite(Role) | set_role(Role) | disable | enable | delete
type Steps = List<Step> where it.size <= 10

// `sender` is none once they've joined, and `link` is the one that should work.
data Account {
  who: Who,
  role: Role,
  is_disabled: Bool = false,
  sender: Who? = none,
  link: Text? = none,
}

fn active_admins(accounts: [Account]) -> List<Who> {
  accounts
    .filter(it => it.role is :admin and not it.is_disabled and it.sender is none)
    .map(it => it.who)
}

// Does what the People screen offers, on the server and in the model. Returns any link that's sent.
fn act(edit accounts: List<Account>, by: Who, who: Who, action: Action) -> Text? {
  (admin, at) = (signed_in(by.name), accounts.find_where(it => it.who == who))
  if action is :invite(role) {
    if at is some(i) {
      if accounts[i].sender is none or accounts[i].is_disabled { return none }
      _ = accounts.remove(i)
    }

    link = link_from(admin, who.name, role)
    accounts.push(Account { who, role, sender: by, link })
    return link
  }

  i = try at
  id = id_of(admin, who.name)
  match action {
    :set_role(role) => {
      admin.send(Server.people.set_role(id, role))
      accounts[i].role = role
    }
    :disable => {
      admin.send(Server.people.set_disabled(id, true))
      (accounts[i].is_disabled, accounts[i].link) = (true, none)
    }
    :enable => {
      admin.send(Server.people.set_disabled(id, false))
      accounts[i].is_disabled = false
    }
    :delete if accounts[i].sender is not none => {
      admin.send(Server.people.withdraw(id))
      _ = accounts.remove(i)
    }
    else => {}
  }

  none
}

test "an invitation lasts just as long as its last sender is an active admin" (
  steps: Steps,
  is_demoted: Bool,
) {
  set_time_limit(5m)
  play(() => {
    _ = invited("eve", :admin)
    var accounts: List<Account> = [
      Account { who: :admin, role: :admin },
      Account { who: :eve, role: :admin },
    ]
    var links = List<Text>()

    // Few drawn steps would both send an invitation and end it, so every run begins with some, and
    // ends with one admin left.
    opening: List<Step> = [:by(1, :pat, :invite(:admin)), :by(0, :val, :invite(:author))]
    removal: Action = if is_demoted { :set_role(:reviewer) } else { :disable }
    for step in opening + steps + Who.all.reversed().map(who => Step.by(0, who, removal)) {
      match step {
        :by(pick, who, action) => {
          admins = active_admins(accounts).filter(it => it != who)
          if admins.is_empty() { continue }
          if act(edit accounts, admins[pick % admins.size], who, action) is some(link) {
            links.push(link)
          }
        }
        :accept(who) => for edit it in accounts {
          if it.who == who and it.link is some(link) {
            accept(link)
            (it.sender, it.link) = (none, none)
          }
        }
        :crash => {
          kill()
          start([])
        }
      }

      admins = active_admins(accounts)
      accounts.retain(it => it.sender.map(sender => admins.has(sender)) else true)
      listed = signed_in(admins[0].name).send(Server.people.list())
      expect listed.map(it => (it.email, it.role.name, it.is_invited, it.is_disabled)).sorted()
        == accounts
          .map(
            it => ("{it.who.name}@example.com", it.role.name, it.sender is not none, it.is_disabled)
          )
          .sorted()
    }

    for link in links {
      if accounts.any(it => it.link == link) {
        accept(link)
      } else {
        expect accept(link) fails e and e.code == "bad-link"
      }
    }
  })
}

test "an invitation that races its sender's disabling or demotion is never left open" {
  play(() => {
    (boss, (eve, eve_id)) = (signed_in("admin"), invited("eve", :admin))
    (pats, is_demoted, first_turn) = (link_from(eve, "pat", :admin), each(false, true), each(0..3))
    simulate(only: [], () => {
      statuses = tasks.map_index(3, turn => match (turn + first_turn) % 3 {
        0 => anonymous().post_call(Server.reset.set_password(pats, "a-password")).status()
        1 => eve.post_call(Server.people.invite("val", "val@example.com", :admin)).status()
        2 if is_demoted => boss.post_call(Server.people.set_role(eve_id, :author)).status()
        else => boss.post_call(Server.people.set_disabled(eve_id, true)).status()
      })

      // Pat stays just if he was told that he had joined.
      everyone = boss.send(Server.people.list())
      expect statuses[(5 - first_turn) % 3] == 200 and not everyone.any(it => it.is_invited)
      expect everyone.any(it => it.name == "pat") == (statuses[(3 - first_turn) % 3] == 200)
    })
  })
}
