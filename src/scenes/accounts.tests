import server/scenarios { anonymous, as_user }
import ./steps { add_account, hire, log_in, offer, try_login, with_server }

with scenarios

test "people can only add and remove roles below their own" {
  with_server(() => {
    admin = log_in("admin")
    manager = hire(admin, "mona", "manager")
    clerk = hire(manager, "carl", "clerk")
    expect add_account(manager, "max", "manager").status() == 403
    expect add_account(clerk, "kim", "kiosk").status() == 403
    expect add_account(manager, "carl", "kiosk").status() == 409

    listed = manager.get("/accounts")
    expect listed.int_at("accounts.size") == 3
    expect listed.text_at("accounts.2.role") == "clerk"
    expect manager.delete("/accounts/{listed.text_at("accounts.0.id")}").status() == 403
    expect admin.delete("/accounts/{listed.text_at("accounts.1.id")}").status() == 204
    expect offer(manager, "passport", 10).status() == 401
  })
}

test "anyone can read the errands, but a clerk can't change them" {
  with_server(() => {
    admin = log_in("admin")
    expect offer(hire(admin, "mona", "manager"), "passport", 10).status() == 200
    expect offer(hire(admin, "carl", "clerk"), "passport", 20).status() == 403
    expect anonymous().get("/errands").int_at("errands.0.minutes") == 10
  })
}

test "a new password replaces the one that the manager knows" {
  with_server(() => {
    clerk = hire(log_in("admin"), "carl", "clerk")
    change = `{"old_password":"carl password","new_password":"only carl knows"}`
    expect clerk.post("/password", change).status() == 200
    expect try_login("carl", "carl password").status() == 401
    expect try_login("carl", "only carl knows").status() == 200
  })
}

test "a new password ends all of the caller's tokens, and logging out ends the one that it gives" {
  with_server(() => {
    first = hire(log_in("admin"), "carl", "clerk")
    second = log_in("carl")
    for client in [first, second] { expect client.get("/counters").status() == 200 }

    change = `{"old_password":"carl password","new_password":"only carl knows"}`
    renewed = as_user("carl").with_login(first.post("/password", change))
    for client in [first, second] { expect client.get("/counters").status() == 401 }
    expect renewed.get("/counters").status() == 200

    expect renewed.post("/logout", "").status() == 204
    expect renewed.get("/counters").status() == 401
    expect renewed.post("/logout", "").status() == 401
  })
}
