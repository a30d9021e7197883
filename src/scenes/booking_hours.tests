import json
import tasks
import time
import server/scenarios { TestClient }
import ./steps {
  book_at, check_in, march, office_hours, refusal, set_clock, with_center, with_hours,
}

with scenarios

// Each listed booking's `outside_hours`, in order of time.
fn marks(clerk: TestClient) -> List<Bool> {
  listed = clerk.get("/appointments")
  List.filled_by(listed.int_at("appointments.size"), i => {
    json.decode<Bool>(listed.json_at("appointments.{i}.outside_hours"))
  })
}

test "bookings keep to the hours, and new hours mark them but cancel none" {
  with_hours(center => {
    dates = `"2027-03-03":null,"2027-03-06":{"open":"10:00","close":"12:00"}`
    expect center.manager.put("/hours", office_hours("\{{dates}}")).int_at("bookings_outside") == 0
    made = [march(2, "09:00"), march(2, "16:59"), march(6, "11:00")].map(at => {
      book_at(center.ann, "passport", at)
    })

    expect made.all(booked => booked.status() == 201)
    for at in [march(2, "17:00"), march(3, "10:00"), march(7, "10:00")] {
      expect refusal(book_at(center.ann, "passport", at)) == "422 outside_hours"
    }

    shorter = office_hours("\{{dates},\"2027-03-02\":\{\"open\":\"09:00\",\"close\":\"12:00\"}}")
    expect center.manager.put("/hours", shorter).int_at("bookings_outside") == 1
    expect marks(center.ann) == [false, true, false]

    set_clock(march(2, "16:50"))
    expect check_in(center.kiosk, made[1]).int_at("number") == 1
    expect marks(center.ann) == [false, true, false]

    set_clock(march(2, "16:59"))
    expect center.manager.put("/hours", shorter).int_at("bookings_outside") == 0
    expect marks(center.ann) == [false, false, false]
  })
}

test "a booking goes by the clocks on its own day" {
  with_hours(center => {
    set_clock(march(26, "17:00"))
    monday = time.parse("2027-03-29T07:00:00Z") else panic("that's a time")
    expect book_at(center.ann, "passport", monday).status() == 201
    expect refusal(book_at(center.ann, "passport", monday + 8h)) == "422 outside_hours"
  })
}

test "a booking's other faults come before the hours" {
  with_hours(center => {
    expect refusal(book_at(center.ann, "haircut", march(7, "10:00"))) == "422 unknown_errand"
    expect refusal(book_at(center.ann, "passport", march(1, "07:00"))) == "422 in_the_past"
  })
}

test "a booking is only outside the hours once there are some" {
  with_center(center => {
    expect book_at(center.ann, "passport", march(7, "23:00")).status() == 201
    expect marks(center.ann) == [false]
    expect center.manager.put("/hours", office_hours()).int_at("bookings_outside") == 1
    expect marks(center.ann) == [true]
  })
}

test "a booking that races new hours is either refused or counted" {
  with_hours(center => {
    expect book_at(center.ann, "passport", march(2, "09:00")).status() == 201
    replies = simulate(only: [], () => tasks.map_index(4, i => {
      if i == 2 {
        return center.manager.put("/hours", office_hours(`{"2027-03-02":null}`))
      }

      book_at(center.ann, "passport", march(2, "10:00"))
    }))

    made = 1 + replies.count(reply => reply.status() == 201)
    expect made + replies.count(reply => reply.status() == 422) == 4
    expect replies[2].int_at("bookings_outside") == made
    expect marks(center.ann) == List.filled(made, true)
  })
}
