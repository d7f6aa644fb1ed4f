// When the rentals give a range, and when they're too thin, too crowded or not advancing.
import server/scenarios { TestClient, anonymous, kill, start, wait }
import ../applicant { Applicant }
import ../main { with_server }
import ../rental { Rental }
import ../samples { building, days_ago, located, run, stuck_run, tenant }
import ./helpers {
  applicant_with, column, landlord, log_in, post_all, post_rental, range_column, range_in,
  replace_all, save_details, sign_up,
}

test "an applicant gets a range for their wait, until the evidence goes stale" with scenarios {
  with_server(() => {
    post_all(landlord("ann"), samples.half_pace())
    bo = sign_up("bo")
    _ = save_details(bo, samples.applicant(days_ago(3_000)))
    reply = bo.get("/me/forecast")
    expect reply.text_at("standing") == "catching_up" and reply.int_at("days_behind") == 1_090
    expect reply.int_at("waited.days") == 3_000 and reply.int_at("rentals") == 110
    expect range_in(reply) == (1_676, 2_321)
    expect bo.get("/me/forecast?min_rooms=3").json_at("remaining") == "null"

    kill()
    wait(24h * 300)
    start([])
    stale = log_in("bo").get("/me/forecast")
    expect stale.text_at("trend") == "too_few_rentals" and stale.json_at("remaining") == "null"
  })
}

test "both routes say why there's no date" with scenarios {
  with_server(() => {
    ann = landlord("ann")
    bo = applicant_with("bo", samples.applicant(days_ago(3_000)))
    post_all(ann, samples.half_pace())
    burst = List.filled_by(110, i => samples.rental(days_ago(4_000 + i), days_ago(310 + i)))
    for (rentals, trend, standing) in [
      (stuck_run("farsta", 4_000), "not_advancing", "not_catching_up"),
      (samples.history(ago => 4_000 + max(ago, 182)), "not_advancing", "not_catching_up"),
      (samples.history(ago => 4_000 + ago / 10 + ago / 10 % 9 * 500), "too_scattered", "unknown"),
      (burst, "too_short_a_history", "unknown"),
    ] {
      replace_all(ann, rentals)
      forecast = bo.get("/me/forecast")
      expect forecast.json_at("remaining") == "null" and forecast.text_at("standing") == standing
      for reply in [forecast, bo.get("/pace")] {
        expect reply.text_at("trend") == trend and reply.json_at("days_per_year") == "null"
      }
    }
  })
}

// For someone who isn't ahead, and whose rentals can't tell if they're catching up.
fn expect_unknown(client: TestClient, trend: Str) {
  forecast = client.get("/me/forecast")
  for reply in [forecast, client.get("/pace")] {
    expect reply.text_at("trend") == trend and reply.json_at("days_per_year") == "null"
  }

  expect forecast.text_at("standing") == "unknown" and forecast.json_at("remaining") == "null"
}

test "two buildings that were each let in a day give no date" with scenarios {
  with_server(() => {
    post_all(landlord("ann"), building(10, 100, 4_050) + building(10, 600, 4_300))
    bo = applicant_with("bo", samples.applicant(days_ago(3_000)))
    expect_unknown(bo, "too_few_days")
    expect bo.get("/me/forecast").int_at("days_behind") == 1_050
  })
}

test "ten rentals on nine days give no date" with scenarios {
  with_server(() => {
    (ann, bo) = (landlord("ann"), applicant_with("bo", samples.applicant(days_ago(3_000))))
    post_all(ann, samples.half_pace_on(List.filled_by(20, i => 40 * i) + [0]))
    expect range_in(bo.get("/me/forecast")) == (1_338, 3_804)

    expect ann.delete("/rentals/9").status() == 204  // the one from 360 days ago
    expect_unknown(bo, "too_few_days")
  })
}

test "a queue in which nothing has been let for eleven months gives no date" with scenarios {
  with_server(() => {
    post_all(landlord("ann"), samples.half_pace_on(List.filled_by(380, i => 336 + 2 * i)))
    expect_unknown(applicant_with("bo", samples.applicant(days_ago(3_000))), "no_recent_rentals")
  })
}

test "a date takes a rental that's under 182 days old" with scenarios {
  with_server(() => {
    (ann, bo) = (landlord("ann"), applicant_with("bo", samples.applicant(days_ago(3_000))))
    post_all(ann, samples.half_pace_on(List.filled_by(91, i => 182 + 10 * i)))
    expect_unknown(bo, "no_recent_rentals")

    expect post_rental(ann, "latest", samples.half_pace_on([181])[0]).status() == 201
    expect range_in(bo.get("/me/forecast")) == (1_659, 2_411)
  })
}

test "a quarter that's too scattered to tell doesn't say that someone isn't catching up"
    with scenarios {
  with_server(() => {
    // Only the quarter shows a standstill, with moves from -1,710 to -285 days in 90.
    post_all(
      landlord("ann"),
      List.filled_by(37, i => {
        samples.rental(days_ago(4_000 + 15 * i + 300 * (6 - i % 7)), days_ago(30 * i))
      }),
    )

    expect_unknown(applicant_with("bo", samples.applicant(days_ago(3_000))), "too_scattered")
  })
}

test "a queue that stood still gets no date just because its rentals stop" with scenarios {
  with_server(() => {
    post_all(landlord("ann"), samples.history(ago => 4_000 + max(ago, 182)))
    bo = applicant_with("bo", samples.applicant(days_ago(3_900)))
    expect bo.get("/me/forecast").text_at("trend") == "not_advancing"

    kill()
    wait(24h * 183)
    start([])
    forecast = log_in("bo").get("/me/forecast")
    expect forecast.json_at("remaining") == "null"
    expect forecast.text_at("standing") == "not_catching_up"
    expect anonymous().get("/pace").text_at("trend") == "not_advancing"
  })
}

test "a queue that has slowed to a crawl doesn't tell someone behind that their wait is over"
    with scenarios {
  with_server(() => {
    // It moved a day each day until a year ago, and has moved six days since.
    post_all(landlord("ann"), samples.history(ago => 4_000 + max(ago, 365) + ago / 60))
    bo = applicant_with("bo", samples.applicant(days_ago(4_300)))
    expect bo.get("/me/homes").int_at("could_have_won") == 0

    // Bo joined 65 days after today's winner, which is over ten years at that pace.
    expect bo.get("/me/forecast").int_at("remaining.at_most.days") > 3_650
    expect bo.get("/pace").int_at("days_per_year.slowest") <= 6
  })
}

// Four queues that moved at half pace until 150 days ago, or 130 for the one that has gone back.
fn four_endings() -> List<Rental> {
  located("steady", samples.history(ago => 3_100 + (ago - 150) / 2))
    + located("slow", samples.history(ago => 3_100 + (ago - 150) / if ago < 150 { 10 } else { 2 }))
    + located("stopped", samples.history(ago => 3_100 + max(ago - 150, 0) / 2))
    + located("back", samples.history(ago => 3_100 + max((ago - 130) / 2, (130 - ago) / 10)))
}

test "a queue that has stopped isn't recommended over one that still moves" with scenarios {
  with_server(() => {
    post_all(landlord("ann"), four_endings())
    bo = applicant_with("bo", tenant)
    reply = bo.get("/me/options?by={days_ago(-365)}")
    expect column(reply, "district") == ["steady", "slow", "stopped", "back"]
    expect range_column(reply) == [some((0, 86)), some((0, 1_947)), none, none]
    expect column(reply, "chance") == ["likely", "possible", "unknown", "unknown"]
    expect column(reply, "forecast.trend")[2..] == ["may_have_stopped", "may_have_stopped"]
    expect column(reply, "forecast.standing")[2..] == ["unknown", "unknown"]

    slow = bo.get("/me/options?district=slow")
    expect column(slow, "district", "elsewhere") == ["steady"]
    expect column(slow, "days_saved", "elsewhere") == ["1861"]

    stopped = anonymous().get("/pace?district=stopped")
    expect stopped.text_at("trend") == "may_have_stopped"
    expect stopped.json_at("days_per_year") == "null"

    cy = applicant_with("cy", Applicant { ..tenant, joined_on: days_ago(4_000) })
    ahead = cy.get("/me/forecast?district=stopped")
    expect ahead.text_at("standing") == "ahead" and ahead.json_at("remaining") == "null"
  })
}

test "a building that's let in a day doesn't decide a forecast, but is still counted"
    with scenarios {
  with_server(() => {
    (cy, bo) = (landlord("cy"), applicant_with("bo", tenant))
    post_all(landlord("ann"), run("farsta", 3_400))
    post_all(cy, building(40, 30, 1_000))
    forecast = bo.get("/me/forecast")
    expect forecast.text_at("standing") == "catching_up" and range_in(forecast) == (596, 950)
    expect forecast.int_at("days_behind") == 495
    expect forecast.int_at("rentals") == 150 and forecast.int_at("rentals_outgrown") == 0

    pace = bo.get("/pace")
    expect pace.json_at("days_per_year") == `{"slowest":158,"typical":182,"fastest":209}`
    expect pace.int_at("years.2.rentals") == 77 and bo.get("/waits").int_at("rentals") == 150
    expect bo.get("/me/options").json_at("options.0.last_year")
      == `{"rentals":77,"could_have_won":40}`

    replace_all(cy, building(40, 30, 6_000))
    expect bo.get("/me/forecast").body == forecast.body
  })
}

test "a day can be crowded for one district, and not for two together" with scenarios {
  with_server(() => {
    kista = run("kista", 3_400) + located("kista", building(11, 35, 1_000))
    post_all(landlord("ann"), kista + run("solna", 3_400))
    bo = applicant_with("bo", tenant)
    apart = bo.get("/me/options")
    expect range_column(apart) == [some((612, 946)), some((612, 946))]
    expect column(apart, "forecast.rentals") == ["121", "110"]

    together = bo.get("/me/forecast")
    expect range_in(together) == (635, 912) and together.int_at("days_behind") == 475
    expect together.int_at("rentals") == 231
  })
}

test "a crowded day is no recent rental for the trend" with scenarios {
  with_server(() => {
    (ann, bo) = (landlord("ann"), applicant_with("bo", tenant))
    up_to_190_days_ago = run("farsta", 3_400)[19..]
    post_all(ann, up_to_190_days_ago + building(10, 30, 3_415))
    ten = bo.get("/me/forecast")
    expect ten.text_at("standing") == "catching_up" and range_in(ten) == (488, 970)

    expect post_rental(ann, "eleventh", building(1, 30, 3_415)[0]).status() == 201
    expect_unknown(bo, "no_recent_rentals")
    eleven = bo.get("/me/forecast")
    expect eleven.int_at("days_behind") == 540 and eleven.int_at("rentals") == 102
  })
}
