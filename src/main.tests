// Scenes run the real main on a simulated network, disk and clock.
import server/scenarios { checkpoint, start }
import ./helpers/accounts { joined, signed_in }  // `joined` is here so that stet eval has it.

// Starts the server and runs a scene. stet eval looks for a function with just this parameter.
pub fn play(scene: fn()) { play_with_files([], scene) }

pub fn play_with_files(files: [(Str, [u8])], scene: fn()) {
  settings: [Str] = [
    "ADMIN_EMAIL=admin@example.com",
    "ADMIN_PASSWORD=a-password",
    "SMTP={scenarios.mail_relay_address("smtp")}",
    "MAIL_FROM=app@example.com",
    "SITE_URL=https://app.example",
  ]

  scenarios.run(main, settings: settings, files: files, scene)
}

test "a server that starts with no admin says how to set one" with scenarios {
  scenarios.run(main, autostart: false, () => {
    (advice, first) = ("start the server with ADMIN_EMAIL", checkpoint())
    start([])
    expect first.was_logged(advice)

    // Once she has been added, the settings can go.
    later = checkpoint()
    start(["ADMIN_EMAIL=admin@example.com", "ADMIN_PASSWORD=a-password"])
    start(["ADMIN_EMAIL=", "ADMIN_PASSWORD="])
    expect signed_in("admin").send(Server.people.list()).size == 1
    expect not later.was_logged(advice)
  })
}
