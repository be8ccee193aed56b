// Starting the server with a lead from its settings. The routes' tests are in scenes/.
import json
import unicode
import server/scenarios { anonymous, Checkpoint, checkpoint, kill, Reply, start }
import ./scenes/steps { hire, is_refused, kill_and_restart, log_in, sign_up, with_server }

with scenarios

fn try_log_in(name: Str, password: Str) -> Reply {
  anonymous().post("/login", json.object().put("name", name).put("password", password).finish())
}

fn warns_of_password(since: Checkpoint) -> Bool {
  since.log_lines().any(line => {
    line.lower_ascii().contains("warn")
      and line.contains("LEAD_PASSWORD")
      and line.contains("changed nothing")
  })
}

test "the first lead comes from the settings, and is added once" {
  with_server(() => {
    kill_and_restart()
    expect log_in("lea").get("/team").body == `{"team":[{"name":"lea","role":"lead"}]}`
  })
}

test "a lost lead is replaced by naming a new one in the settings" {
  with_server(() => {
    kill()
    start(["LEAD_NAME=leo", "LEAD_PASSWORD=leo password"])
    expect log_in("leo").delete("/team/lea").status() == 204
  })
}

test "a new password for a lead is ignored with a warning, and a new lead can dismiss them" {
  scenarios.run(main, autostart: false, () => {
    first = checkpoint()
    start(["LEAD_NAME=lea", "LEAD_PASSWORD=lea password"])
    expect not first.was_logged("LEAD_PASSWORD")

    second = checkpoint()
    start(["LEAD_NAME=lea", "LEAD_PASSWORD=another secret"])
    expect warns_of_password(second)
    expect try_log_in("lea", "another secret").status() == 401

    (lea, third) = (log_in("lea"), checkpoint())
    start(["LEAD_NAME=leo", "LEAD_PASSWORD=leo password"])
    expect not third.was_logged("LEAD_PASSWORD")
    expect log_in("leo").delete("/team/lea").status() == 204

    expect is_refused(lea.get("/model"), 403, "not_on_team")
    for password in ["lea password", "another secret", "leo password"] {
      expect not first.was_logged(password)
    }
  })
}

test "a start warns just when LEAD_NAME is an account's, however it's spelled and whoever has it" {
  account = each("lea", "leo", "ada", "éve", "nobody")
  name = each(account, unicode.upper(account), " {account} ")
  password = each("another secret", "{account} password", "sh0rt", "")
  with_server(() => {
    // Lea is a lead who has been dismissed, Ada is an architect, and Éve has no role.
    start(["LEAD_NAME=leo", "LEAD_PASSWORD=leo password"])
    leo = log_in("leo")
    expect leo.delete("/team/lea").status() == 204
    _ = hire(leo, "ada", "architect")
    _ = sign_up("éve")

    (team, since) = (leo.get("/team").body, checkpoint())
    start(["LEAD_NAME={name}", "LEAD_PASSWORD={password}"])
    expect warns_of_password(since) == (account != "nobody")
    expect password.is_empty() or not since.was_logged(password)
    if account == "nobody" { return }

    expect leo.get("/team").body == team
    expect try_log_in(name, "{account} password").status() == 200
  })
}
