import server/scenarios { anonymous }
import ./steps { log_in, offer, with_server }

with scenarios

test "an errand needs a manager, a plain name and a sensible length" {
  with_server(() => {
    admin = log_in("admin")
    expect offer(admin, "passport", 10).int_at("minutes") == 10
    expect offer(anonymous(), "passport", 10).status() == 401
    expect offer(admin, "passport", 0).status() == 400
    expect offer(admin, "passport", 241).status() == 400
    expect offer(admin, "Passport", 10).status() == 404
  })
}

test "there are at most 100 errands" {
  with_server(() => {
    admin = log_in("admin")
    for i in 0..100 { expect offer(admin, "e{i}", 5).status() == 200 }
    expect offer(admin, "more", 5).status() == 409
    expect offer(admin, "e0", 6).status() == 200
  })
}
