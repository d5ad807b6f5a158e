import test_tabs { css, open_tab }
import server/scenarios { anonymous, checkpoint, wait }
import ./helpers/accounts { joined, mailed_code, sign_in_by_form, signed_in }
import ./main { play }
import ./people
import ./reset

test "signing in takes the right password, which its owner can change" with scenarios, test_tabs {
  play(() => {
    (_, tab) = (joined("ann"), open_tab("/"))
    sign_in_by_form(tab, "ann", "a-wrong-one")
    expect tab.is_visible("Those details don't match an account.")
    sign_in_by_form(tab, "ann", "a-password")
    tab.visit("/account")
    tab.type("Current password", "a-password")
    tab.type("New password", "another-password")
    tab.click("Change password")
    expect tab.is_visible("Your password has been changed.")
  })
}

test "a visitor can't create an account, and is told to ask an admin" with scenarios, test_tabs {
  play(() => {
    since = checkpoint()
    joining = Server.account.join(
      "ann",
      "ann@example.com",
      "a-password",
      each(none, some("k7qm-2x9d-ht4b")),
    )
    expect anonymous().send(joining) fails e
      and e.message.starts_with("You need an invitation to join.")

    // Nor does asking for a link to choose a password make her one.
    anonymous().send(Server.reset.send_link("ann@example.com"))
    wait(1m)
    expect since.outgoing_calls("MAIL").is_empty()
    expect signed_in("admin").send(Server.people.list()).size == 1

    tab = open_tab("/")
    expect tab.texts(css("button, a")) == ["Sign in", "Forgot your password?"]
    expect tab.is_visible("New here? Ask an admin to invite you.")
  })
}

test "someone whom an admin invites follows the link, sets a password and starts a table"
    with scenarios, test_tabs {
  play(() => {
    (office, since) = (signed_in("admin").open_tab("/people"), checkpoint())
    office.type("Their name", "ann")
    office.type("Their email", "ann@example.com")
    office.type("Their role", "author")
    office.click("Invite")

    tab = open_tab("/reset#{mailed_code("ann", since)}")
    tab.type("Password", "a-password")
    tab.click("Set password")
    tab.click("Sign in with it")
    sign_in_by_form(tab, "ann", "a-password")
    tab.click("New table")
    tab.type("Title", "Levy")
    tab.click("Start the table")
    expect tab.is_visible("By ann · revision 1") and tab.is_visible("· author")
  })
}
