import server/scenarios
import server/scenarios { checkpoint, kill, start, wait }
import ./account { signed_in }
import ./addresses { not_ascii }
import ./main
import ./main { play }

with scenarios

// No foreman is signed in to give this role, so the rule about roles has to let it through.
test "a new ADMIN_EMAIL adds another foreman at the next start" {
  play(() => {
    kill()
    start(["ADMIN_EMAIL=ute@example.com", "ADMIN_PASSWORD=a-password"])
    expect listed(signed_in("ute"), "ute").access.role is :foreman
  })
}

test "each new ADMIN_EMAIL's foreman gets a name that's free" {
  play(() => {
    for name in ["ute", "uwe"] { start(["ADMIN_EMAIL={name}@example.com"]) }
    expect signed_in("uwe").send(Server.people.list()).map(it => it.name)
      == ["Foreman", "Foreman 2", "Foreman 3"]
  })
}

test "with an umlaut before the @ of ADMIN_EMAIL, the server says why and doesn't start" {
  scenarios.run(main.main, autostart: false, () => {
    since = checkpoint()
    start(["ADMIN_EMAIL=jürgen@example.com", "ADMIN_PASSWORD=a-password"])
    wait(5s)
    expect since.exit_codes() == [2] and since.was_logged("ADMIN_EMAIL: {not_ascii}")
  })
}
