import server/members
import server/saved_state
import server/scenarios { Reply, TestClient, move_clock, run_command, start }
import ./steps { add_account, hire, log_in, offer, open, refusal, try_login }
import ../main
import ../state { database }

with scenarios

fn admin_settings(name: Str) -> List<Text> {
  ["ADMIN_NAME={name}", "ADMIN_PASSWORD={name} password"]
}

// Adds an admin as earlier releases did, which gave them all the same rank.
fn earlier_release(_program: Str) -> u8 {
  {
    with saved_state.Store = database.open_in("data") {
      members.add_admin_from_env("ADMIN_NAME", "ADMIN_PASSWORD", database, role: 3)
    }
  } catch _ {
    return 1
  }

  0
}

// The server isn't yet started, and its data has these admins from an earlier release. The clock is
// set back after each, which puts their ids out of order.
fn with_saved_admins(names: [Text], scene: fn()) {
  scenarios.run(main.main, autostart: false, other_programs: earlier_release, () => {
    for name in names {
      arguments = "ADMIN_NAME={name} ADMIN_PASSWORD='{name} password'"
      expect run_command(arguments, program: "earlier").exit_code == 0
      move_clock(-1h)
    }

    scene()
  })
}

fn id_of(name: Str) -> Text { try_login(name, "{name} password").text_at("id") }
fn remove(by: TestClient, id: Str) -> Reply { by.delete("/accounts/{id}") }

test "a new admin can remove the old one for good, and nobody else can remove either" {
  saved: List<Text> = each([], ["olga"])
  with_saved_admins(saved, () => {
    start(admin_settings("olga"))
    earlier = log_in("olga")
    manager = hire(earlier, "mona", "manager")
    _ = offer(earlier, "stamp", 2)
    expect open(earlier, "1", ["stamp"]).status() == 200

    start(admin_settings("nina"))
    later = log_in("nina")
    (olga, nina) = (id_of("olga"), id_of("nina"))
    expect refusal(remove(earlier, nina)) == "403 outranked"
    for id in [olga, nina] { expect refusal(remove(manager, id)) == "403 outranked" }
    for admin in [earlier, later] {
      expect refusal(add_account(admin, "third", "admin")) == "403 outranked"
    }

    listed = later.get("/accounts")
    roles = [0, 1, 2].map(i => listed.text_at("accounts.{i}.role"))
    expect roles.sorted() == ["admin", "admin", "manager"]

    expect remove(later, olga).status() == 204
    expect later.get("/counters").int_at("counters.size") == 0
    for is_restarted in [false, true] {
      if is_restarted { start(admin_settings("olga")) }
      expect earlier.get("/accounts").status() == 401
      expect try_login("olga", "olga password").status() == 401
    }

    start(["ADMIN_NAME=nina", "ADMIN_PASSWORD=another password"])
    expect try_login("nina", "another password").status() == 401
    expect try_login("nina", "nina password").text_at("role") == "admin"
  })
}

test "two admins from an earlier release can't remove each other, but a new one can remove both" {
  with_saved_admins(["olga", "nina"], () => {
    start(admin_settings("nina"))
    (olga, nina) = (id_of("olga"), id_of("nina"))
    expect refusal(remove(log_in("olga"), nina)) == "403 outranked"
    expect refusal(remove(log_in("nina"), olga)) == "403 outranked"

    start(admin_settings("thea"))
    for id in [olga, nina] { expect remove(log_in("thea"), id).status() == 204 }
  })
}

type Name = ada | bea | cy | di
type SavedCount = Int where 0 <= it <= 3
type Step = start_as(Name) | remove(by: Name, whom: Name)
type Steps = List<Step> where it.size <= 6

data Admin { name: Name, id: Text, client: TestClient }

fn Admin.new(name: Name) -> Admin {
  Admin { name, id: id_of(name.name), client: log_in(name.name) }
}

// `admins` has those who are left, in the order that they were added.
fn check_nobody_oversteps(admins: [Admin], manager: TestClient) {
  listed = manager.get("/accounts")
  roles = List.filled_by(listed.int_at("accounts.size"), i => listed.text_at("accounts.{i}.role"))
  expect roles.count(role => role == "admin") == admins.size
  for i, admin in admins {
    expect refusal(add_account(admin.client, "extra", "admin")) == "403 outranked"
    expect refusal(remove(manager, admin.id)) == "403 outranked"
    for earlier in admins[..i + 1] {
      expect refusal(remove(earlier.client, admin.id)) == "403 outranked"
    }
  }
}

test "an admin can be removed by any who is added later, and by nobody else" (
  saved_count: SavedCount,
  steps: Steps,
) {
  set_time_limit(2m)
  saved = Name.all[..saved_count]
  var used = copy saved
  with_saved_admins(used.map<Text>(each => each.name), () => {
    start(admin_settings("ada"))
    used.push_unique(:ada)
    var admins = used.map(name => Admin(name))
    manager = hire(admins[0].client, "mona", "manager")
    for step in steps {
      match step {
        :start_as(name) => {
          start(admin_settings(name.name))
          if not used.has(name) { admins.push(Admin(name)) }
          used.push_unique(name)
        }
        :remove(by, whom) => {
          later = admins.find_where(each => each.name == by) else continue
          earlier = admins[..later].find_where(each => each.name == whom) else continue
          status = remove(admins[later].client, admins[earlier].id).status()
          expect status == if saved.has(by) { 403 } else { 204 }
          if saved.has(by) { continue }
          expect admins.remove(earlier).client.get("/accounts").status() == 401
        }
      }

      check_nobody_oversteps(admins, manager)
    }

    // Each of those who are left can remove the one before, unless an earlier release added both.
    for i in 1..admins.size {
      status = remove(admins[i].client, admins[i - 1].id).status()
      expect status == if saved.has(admins[i].name) { 403 } else { 204 }
    }
  })
}
