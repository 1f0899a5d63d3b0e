// How a start makes the kiln master's account, and dismisses the earlier masters.
import server/scenarios { TestClient, checkpoint, kill, run_command, start }
import /src/main
import /src/samples { deep_shelf }
import ./helpers {
  Rights, log_in, mark, rights, send_join, send_login, usual_password, with_server, with_shelf,
  with_tub,
}
import ./older_version { with_older_masters }

with scenarios

fn restart_as(name: Str, password: Str = usual_password) {
  start(["MASTER_NAME={name}", "MASTER_PASSWORD={password}"])
}

fn says_password_is_unused(line: Str) -> Bool { line.contains("MASTER_PASSWORD wasn't used") }

test "a new master takes over the plan, and the earlier one is dismissed" {
  with_tub((mira, ann, tub) => {
    expect mark(mira, tub).status() == 200
    restart_as("nadia")
    nadia = log_in("nadia")
    order = nadia.get("/loading-order")
    expect order.text_at("steps.0.piece.status") == "loaded"
    expect order.int_at("steps.0.piece.version") == 3
    expect rights(mira) == :visitor and rights(log_in("mira")) == :visitor
    expect rights(ann) == :potter

    expect nadia.put("/potters/{nadia.get("/members").text_at("members.0.id")}", "").status() == 204
    expect rights(mira) == :potter
  })
}

test "a start that names an existing account as the master changes nothing, and says so" {
  with_shelf(deep_shelf, (mira, ann) => {
    for name in ["mira", "ann"] {
      since = checkpoint()
      restart_as(name, "another password")
      expect send_login(name, "another password").status() == 401
      expect send_login(name).status() == 200
      expect rights(mira) == :master and rights(ann) == :potter
      expect since.log_lines().any(says_password_is_unused)
      expect not since.was_logged("another password") and not since.was_logged(usual_password)
    }
  })
}

test "a former master's name and password don't make her the master again" {
  with_shelf(deep_shelf, (mira, _) => {
    restart_as("nadia")
    restart_as("mira")
    expect rights(log_in("nadia")) == :master and rights(mira) == :visitor
  })
}

test "a start that can't make the new master's account dismisses nobody" {
  with_shelf(deep_shelf, (mira, _) => {
    since = checkpoint()
    restart_as("nadia", "short")
    expect rights(mira) == :master and since.log_lines().any(says_password_is_unused)
  })
}

test "the first start fails if it can't make the master's account" {
  scenarios.run(main.main, autostart: false, () => {
    ended = run_command("MASTER_NAME=mira MASTER_PASSWORD=short")
    expect ended.exit_code == 2 and ended.stderr.contains("MASTER_PASSWORD")
  })
}

test "the master may be named \"an upgrade\"" {
  with_tub((mira, _, _) => {
    restart_as("an upgrade")
    expect rights(log_in("an upgrade")) == :master and rights(mira) == :visitor
  })
}

test "several saved masters stay until a start makes a new one, which dismisses them all" {
  earlier = ["mira", "nadia", "bo@example.com"]
  with_older_masters(earlier, () => {
    restart_as("nadia")
    expect earlier.all(name => rights(log_in(name)) == :master)
    restart_as("olga")
    expect earlier.all(name => rights(log_in(name)) == :visitor)
      and rights(log_in("olga")) == :master
  })
}

test "whatever fails as a new master is made, there's just one master afterwards" {
  with_shelf(deep_shelf, (mira, ann) => {
    simulate(() => restart_as("nadia"))

    // The next start mustn't be needed to finish the job, so it names someone else.
    kill()
    restart_as("ann", "another password")
    login = send_login("nadia")
    if login.status() == 200 {
      expect rights(log_in("nadia")) == :master and rights(mira) == :visitor
    } else {
      expect login.status() == 401 and rights(mira) == :master
    }

    expect rights(ann) == :potter
  })
}

// ## Against a model

// The last is an address that nobody has confirmed, which server/members treats differently.
const names: List<Text> = ["mira", "nadia", "ann", "bo@example.com"]

type Who = Int where 0 <= it < 4
type AccountStep = start_as(Who) | join(Who) | admit(Who) | dismiss(Who)
type AccountSteps = List<AccountStep> where it.size <= 10

data Account { id: Text, password: Text, session: TestClient, rights: Rights }

fn account_of(name: Str, password: Str, rights: Rights) -> Account {
  Account {
    id: send_login(name, password).text_at("id"),
    password,
    session: log_in(name, password),
    rights,
  }
}

test "the only master is the last whom a start made, and no start changes anyone else" (
  steps: AccountSteps,
) {
  with_server(() => {
    var master: Text = "mira"
    var known = Map.of_pairs([(master, account_of(master, usual_password, :master))])
    for at, step in steps {
      password = "password number {at}"
      match step {
        :start_as(who) => {
          (name, since) = (names[who], checkpoint())
          restart_as(name, password)
          expect since.log_lines().any(says_password_is_unused) == known.has(name)
          expect not since.was_logged(password)
          if not known.has(name) {
            known[master].rights = :visitor
            known[name] = account_of(name, password, :master)
            master = name
          }
        }
        :join(who) => if not known.has(names[who]) {
          expect send_join(names[who], password).status() == 200
          known[names[who]] = account_of(names[who], password, :visitor)
        }
        :admit(who) | :dismiss(who) => if known.has(names[who]) and names[who] != master {
          (method, given) = if step is :admit(_) {
            ("PUT", Rights.potter)
          } else {
            ("DELETE", Rights.visitor)
          }

          expect known[master].session.call(method, "/potters/{known[names[who]].id}", "").status()
            == 204
          known[names[who]].rights = given
        }
      }

      for _, account in known { expect rights(account.session) == account.rights }
    }

    for name, account in known {
      expect rights(account_of(name, account.password, account.rights).session) == account.rights
    }
  })
}
