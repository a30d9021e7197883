import time
import server/scenarios { anonymous, power_loss, start }
import ./steps { march, office_hours, set_clock, with_center, with_hours }

with scenarios

test "anyone can see when we close, and when we next open" {
  with_hours(_ => {
    for (at, closes_at, opens_at) in [
      (march(1, "08:59:59"), "null", "2027-03-01T08:00:00Z"),
      (march(1, "09:00"), `"2027-03-01T16:00:00Z"`, "2027-03-02T08:00:00Z"),
      (march(26, "17:00"), "null", "2027-03-29T07:00:00Z"),
    ] {
      set_clock(at)
      shown = anonymous().get("/hours")
      expect shown.json_at("closes_at") == closes_at and shown.text_at("opens_at") == opens_at
    }
  })
}

test "the hours are set whole, and outlast a power loss" {
  with_hours(center => {
    week = `{"sat":{"open":"00:00","close":"23:59"}}`
    dates = `{"2027-03-08":null,"2027-03-06":{"open":"10:00","close":"12:00"}}`
    set = center.manager.put("/hours", "\{\"zone\":\"UTC\",\"week\":{week},\"dates\":{dates}}")
    power_loss()
    start([])
    for reply in [set, anonymous().get("/hours")] {
      expect reply.text_at("zone") == "UTC" and reply.text_at("opens_at") == "2027-03-06T10:00:00Z"
      expect reply.json_at("week") == week and reply.json_at("dates") == dates
    }

    expect center.manager.put("/hours", `{"zone":"UTC","week":{}}`).status() == 200
    expect anonymous().get("/hours").body
      == `{"zone":"UTC","week":{},"dates":{},"closes_at":null,"opens_at":null}`
  })
}

fn closed_dates(count: Int) -> Text {
  days = List.filled_by(count, i => "\"{time.date(march(1, "12:00") + 24h * i)}\":null")
  office_hours("\{{days.join(",")}}")
}

test "hours that make no sense are refused, and so is a clerk" {
  with_center(center => {
    expect center.ann.put("/hours", office_hours()).status() == 403
    for bad in [
      office_hours(zone: "Europe/Atlantis"),
      office_hours(zone: ""),
      office_hours().replace("mon", "monday"),
      office_hours(`{"2027-02-30":null}`),
      office_hours(`{"2027-03-02":{"open":"12:00","close":"10:00"}}`),
      office_hours(`{"2027-03-02":{"open":"12:00"}}`),
      office_hours().replace("17:00", "24:00"),
      office_hours().replace("17:00", "09:00"),
      office_hours().replace("17:00", "17:60"),
      office_hours().replace("17:00", "17:00:30"),
      office_hours().replace("09:00", "9:00"),
      closed_dates(401),
      `{"zone":"UTC"}`,
    ] {
      expect center.manager.put("/hours", bad).status() == 400
    }

    expect anonymous().get("/hours").status() == 404
    expect center.manager.put("/hours", closed_dates(400)).text_at("opens_at")
      == "2028-04-04T07:00:00Z"
  })
}

test "an opening after the year 9999 in UTC is shown as that year's last instant" {
  with_center(center => {
    hours = `{"zone":"Pacific/Honolulu","week":{},"dates":{"9999-12-31":{"open":"13:59","close":"23:00"}}}`
    expect center.manager.put("/hours", hours).text_at("opens_at") == "9999-12-31T23:59:00Z"
    expect center.manager.put("/hours", hours.replace("13:59", "14:00")).text_at("opens_at")
      == "9999-12-31T23:59:59.999999999Z"
  })
}
