// These tests run the real server on a simulated network, disk and clock, from 1 March 2027.
import server/scenarios { Reply, TestClient, anonymous, kill, start, wait }
import ./applicant { Applicant }
import ./district { District }
import ./rental { Rental, Restrictions }
import ./samples {
  building, day, days_ago, located, one_of_each_limit, restricted, run, stuck_run, ten_years,
  tenant, up_to_age,
}
import ./scenes/helpers {
  MadeUpName, applicant_with, column, landlord, log_in, post_all, post_rental, range_column,
  range_in, ready_in, replace_all, save_details, sign_up,
}

pub fn with_server(scenario: fn()) {
  scenarios.run(main, settings: ["ADMIN_NAME=boss", "ADMIN_PASSWORD=boss password"], scenario)
}

test "an applicant gets a range for their wait, until the evidence goes stale" with scenarios {
  with_server(() => {
    post_all(landlord("ann"), samples.half_pace())
    bo = sign_up("bo")
    _ = save_details(bo, samples.applicant(days_ago(3_000)))
    reply = bo.get("/me/forecast")
    expect reply.text_at("standing") == "catching_up" and reply.int_at("days_behind") == 1_090
    expect reply.int_at("waited.days") == 3_000 and reply.int_at("rentals") == 110
    expect range_in(reply) == (1_676, 2_321)
    expect bo.get("/me/forecast?min_rooms=3").json_at("remaining") == "null"

    kill()
    wait(24h * 300)
    start([])
    stale = log_in("bo").get("/me/forecast")
    expect stale.text_at("trend") == "too_few_rentals" and stale.json_at("remaining") == "null"
  })
}

test "both routes say why there's no date" with scenarios {
  with_server(() => {
    ann = landlord("ann")
    bo = applicant_with("bo", samples.applicant(days_ago(3_000)))
    post_all(ann, samples.half_pace())
    burst = List.filled_by(110, i => samples.rental(days_ago(4_000 + i), days_ago(310 + i)))
    for (rentals, trend, standing) in [
      (stuck_run("farsta", 4_000), "not_advancing", "not_catching_up"),
      (samples.history(ago => 4_000 + max(ago, 182)), "not_advancing", "not_catching_up"),
      (samples.history(ago => 4_000 + ago / 10 + ago / 10 % 9 * 500), "too_scattered", "unknown"),
      (burst, "too_short_a_history", "unknown"),
    ] {
      replace_all(ann, rentals)
      forecast = bo.get("/me/forecast")
      expect forecast.json_at("remaining") == "null" and forecast.text_at("standing") == standing
      for reply in [forecast, bo.get("/pace")] {
        expect reply.text_at("trend") == trend and reply.json_at("days_per_year") == "null"
      }
    }
  })
}

// For someone who isn't ahead, and whose rentals can't tell if they're catching up.
fn expect_unknown(client: TestClient, trend: Str) {
  forecast = client.get("/me/forecast")
  for reply in [forecast, client.get("/pace")] {
    expect reply.text_at("trend") == trend and reply.json_at("days_per_year") == "null"
  }

  expect forecast.text_at("standing") == "unknown" and forecast.json_at("remaining") == "null"
}

test "two buildings that were each let in a day give no date" with scenarios {
  with_server(() => {
    post_all(landlord("ann"), building(10, 100, 4_050) + building(10, 600, 4_300))
    bo = applicant_with("bo", samples.applicant(days_ago(3_000)))
    expect_unknown(bo, "too_few_days")
    expect bo.get("/me/forecast").int_at("days_behind") == 1_050
  })
}

test "ten rentals on nine days give no date" with scenarios {
  with_server(() => {
    (ann, bo) = (landlord("ann"), applicant_with("bo", samples.applicant(days_ago(3_000))))
    post_all(ann, samples.half_pace_on(List.filled_by(20, i => 40 * i) + [0]))
    expect range_in(bo.get("/me/forecast")) == (1_338, 3_804)

    expect ann.delete("/rentals/9").status() == 204  // the one from 360 days ago
    expect_unknown(bo, "too_few_days")
  })
}

test "a queue in which nothing has been let for eleven months gives no date" with scenarios {
  with_server(() => {
    post_all(landlord("ann"), samples.half_pace_on(List.filled_by(380, i => 336 + 2 * i)))
    expect_unknown(applicant_with("bo", samples.applicant(days_ago(3_000))), "no_recent_rentals")
  })
}

test "a date takes a rental that's under 182 days old" with scenarios {
  with_server(() => {
    (ann, bo) = (landlord("ann"), applicant_with("bo", samples.applicant(days_ago(3_000))))
    post_all(ann, samples.half_pace_on(List.filled_by(91, i => 182 + 10 * i)))
    expect_unknown(bo, "no_recent_rentals")

    expect post_rental(ann, "latest", samples.half_pace_on([181])[0]).status() == 201
    expect range_in(bo.get("/me/forecast")) == (1_659, 2_411)
  })
}

test "a quarter that's too scattered to tell doesn't say that someone isn't catching up"
    with scenarios {
  with_server(() => {
    // Only the quarter shows a standstill, with moves from -1,710 to -285 days in 90.
    post_all(
      landlord("ann"),
      List.filled_by(37, i => {
        samples.rental(days_ago(4_000 + 15 * i + 300 * (6 - i % 7)), days_ago(30 * i))
      }),
    )

    expect_unknown(applicant_with("bo", samples.applicant(days_ago(3_000))), "too_scattered")
  })
}

test "a queue that stood still gets no date just because its rentals stop" with scenarios {
  with_server(() => {
    post_all(landlord("ann"), samples.history(ago => 4_000 + max(ago, 182)))
    bo = applicant_with("bo", samples.applicant(days_ago(3_900)))
    expect bo.get("/me/forecast").text_at("trend") == "not_advancing"

    kill()
    wait(24h * 183)
    start([])
    forecast = log_in("bo").get("/me/forecast")
    expect forecast.json_at("remaining") == "null"
    expect forecast.text_at("standing") == "not_catching_up"
    expect anonymous().get("/pace").text_at("trend") == "not_advancing"
  })
}

test "a queue that has slowed to a crawl doesn't tell someone behind that their wait is over"
    with scenarios {
  with_server(() => {
    // It moved a day each day until a year ago, and has moved six days since.
    post_all(landlord("ann"), samples.history(ago => 4_000 + max(ago, 365) + ago / 60))
    bo = applicant_with("bo", samples.applicant(days_ago(4_300)))
    expect bo.get("/me/homes").int_at("could_have_won") == 0

    // Bo joined 65 days after today's winner, which is over ten years at that pace.
    expect bo.get("/me/forecast").int_at("remaining.at_most.days") > 3_650
    expect bo.get("/pace").int_at("days_per_year.slowest") <= 6
  })
}

fn four_runs() -> List<Rental> {
  run("farsta", 4_000)
    + run("kista", 3_400)
    + restricted(Restrictions { students_only: true }, run("farsta", 3_200))
    + restricted(Restrictions { min_age: 55 }, run("solna", 2_000))
}

// The student is ahead in Tumba and Haninge, and has a range in Haninge, Bromma and Kista.
fn six_districts() -> List<Rental> {
  run("kista", 3_400)
    + run("bromma", 3_400)
    + run("haninge", 2_900)
    + stuck_run("tumba", 2_500)
    + stuck_run("solna", 3_100)
    + located("alby", building(1, 5, 100))
}

test "each district and kind gets the forecast that it would get alone" with scenarios {
  with_server(() => {
    post_all(landlord("ann"), four_runs())
    bo = applicant_with("bo", samples.student)
    reply = bo.get("/me/options")
    expect reply.int_at("queues") == 3
    expect column(reply, "district") == ["farsta", "kista", "farsta"]
    expect column(reply, "kind") == ["student", "ordinary", "ordinary"]
    expect range_column(reply) == [some((257, 487)), some((612, 946)), some((1_676, 2_321))]
    expect column(reply, "last_year.rentals") == ["37", "37", "37"]
    expect column(reply, "last_year.could_have_won") == ["0", "0", "0"]
    expect column(reply, "open_until") == ["null", "null", "null"]
    expect column(reply, "chance") == ["null", "null", "null"]
    expect reply.json_at("elsewhere") == "[]"
    expect reply.json_at("options.0.forecast")
      == bo.get("/me/forecast?district=Farsta&kind=student").body

    cy = applicant_with("cy", Applicant { ..samples.student, is_student: false })
    for ordinary in [bo.get("/me/options?kind=ordinary"), cy.get("/me/options")] {
      expect ordinary.int_at("queues") == 2
      expect ordinary.json_at("options")
        == "[{reply.json_at("options.1")},{reply.json_at("options.2")}]"
    }

    page = bo.get("/me/options?offset=1&limit=1")
    expect page.int_at("queues") == 3 and column(page, "district") == ["kista"]
    expect bo.get("/me/options?offset=9").json_at("options") == "[]"
  })
}

test "a chance goes by where the day falls in the range" with scenarios {
  with_server(() => {
    post_all(landlord("ann"), four_runs())
    bo = applicant_with("bo", samples.student)
    for (days, kista) in [
      (611, "unlikely"),
      (612, "possible"),
      (945, "possible"),
      (946, "likely"),
    ] {
      reply = bo.get("/me/options?by={days_ago(-days)}")
      expect column(reply, "chance") == ["likely", kista, "unlikely"]
    }

    for (by, chance) in [("2027-03-01", "unlikely"), ("9999-12-31", "likely"), ("", "null")] {
      expect column(bo.get("/me/options?by={by}"), "chance") == [chance, chance, chance]
    }
  })
}

test "queues where they're ahead come first, and then those with a range" with scenarios {
  with_server(() => {
    post_all(landlord("ann"), six_districts())
    reply = applicant_with("bo", samples.student).get("/me/options?by={days_ago(-1_000)}")
    expect column(reply, "district") == ["tumba", "haninge", "bromma", "kista", "solna", "alby"]
    expect column(reply, "forecast.standing")
      == ["ahead", "ahead", "catching_up", "catching_up", "not_catching_up", "unknown"]
    expect column(reply, "chance")
      == ["unknown", "likely", "likely", "likely", "unknown", "unknown"]
    expect range_column(reply)[..2] == [none, some((0, 0))]
    expect reply.text_at("options.5.forecast.trend") == "too_few_rentals"
    expect column(reply, "last_year.could_have_won") == ["37", "20", "0", "0", "0", "1"]
    expect reply.int_at("options.5.last_year.rentals") == 1
  })
}

test "a youth queue shows when it closes, and its last year even if they'll outgrow it"
    with scenarios {
  with_server(() => {
    post_all(landlord("ann"), up_to_age(25, run("farsta", 3_200) + run("kista", 4_000)))
    reply = applicant_with("bo", samples.student).get("/me/options?by={days_ago(-3_000)}")
    expect column(reply, "district") == ["farsta", "kista"]
    expect column(reply, "kind") == ["youth", "youth"]
    expect column(reply, "chance") == ["likely", "unknown"]
    expect range_column(reply) == [some((257, 487)), none]
    expect reply.int_at("options.1.forecast.rentals") == 0
    expect reply.int_at("options.1.forecast.rentals_outgrown") == 110
    expect reply.int_at("options.1.last_year.rentals") == 37
    expect column(reply, "open_until") == ["{days_ago(-999)}", "{days_ago(-999)}"]

    leaper = applicant_with("cy", Applicant { ..samples.student, born_on: day("2004-02-29") })
    expect column(leaper.get("/me/options"), "open_until") == ["2030-02-28", "2030-02-28"]
  })
}

test "one home with no age limit keeps a queue open" with scenarios {
  with_server(() => {
    post_all(landlord("ann"), one_of_each_limit())
    reply = applicant_with("bo", samples.student).get("/me/options")
    expect column(reply, "kind") == ["ordinary", "student", "youth"]
    expect column(reply, "open_until") == ["null", "2029-11-24", "2039-11-24"]
  })
}

test "other districts are shown with the days that they'd save" with scenarios {
  with_server(() => {
    post_all(landlord("ann"), four_runs())
    cy = applicant_with("cy", Applicant { ..samples.student, is_student: false })
    not_a_student = cy.get("/me/options?district=Farsta")
    expect not_a_student.int_at("queues") == 1
    expect column(not_a_student, "district", "elsewhere") == ["kista"]
    expect column(not_a_student, "days_saved", "elsewhere") == ["1375"]

    bo = applicant_with("bo", samples.student)
    farsta = bo.get("/me/options?district=Farsta")
    expect column(farsta, "kind") == ["student", "ordinary"]
    expect farsta.json_at("elsewhere") == "[]"

    kista = bo.get("/me/options?district=Kista&offset=1")
    expect kista.json_at("options") == "[]"
    expect column(kista, "district", "elsewhere") == ["farsta"]
    expect column(kista, "kind", "elsewhere") == ["student"]
    expect column(kista, "days_saved", "elsewhere") == ["459"]

    // Each is a whole row, with one more field.
    solna = bo.get("/me/options?district=Solna")
    expect solna.int_at("queues") == 0 and solna.int_at("elsewhere.size") == 3
    expect solna.json_at("elsewhere").replace(`,"days_saved":null`, "")
      == bo.get("/me/options").json_at("options")
    expect column(solna, "days_saved", "elsewhere") == ["null", "null", "null"]

    // The other wishes are kept.
    expect bo.get("/me/options?district=Kista&kind=ordinary").json_at("elsewhere") == "[]"
    expect bo.get("/me/options?district=Solna&max_rent=7999").json_at("elsewhere") == "[]"
  })
}

test "no other district is shown without a range, or to someone who is ahead" with scenarios {
  with_server(() => {
    post_all(landlord("ann"), six_districts())
    bo = applicant_with("bo", samples.student)
    solna = bo.get("/me/options?district=Solna&by={days_ago(-1_000)}")
    expect column(solna, "district", "elsewhere") == ["haninge", "bromma", "kista"]
    expect column(solna, "chance", "elsewhere") == ["likely", "likely", "likely"]
    for query in ["district=Tumba", "district=Tumba&district=Solna&offset=1"] {
      expect bo.get("/me/options?{query}").json_at("elsewhere") == "[]"
    }
  })
}

test "being ahead hides other districts only if that queue has let a home in under 182 days"
    with scenarios {
  with_server(() => {
    (ann, bo) = (landlord("ann"), applicant_with("bo", tenant))
    post_all(ann, located("tumba", building(10, 181, 2_500)) + run("kista", 3_400))
    lately = bo.get("/me/options?district=Tumba")
    expect column(lately, "forecast.standing") == ["ahead"]
    expect column(lately, "forecast.remaining") == ["null"]
    expect lately.json_at("elsewhere") == "[]"

    replace_all(ann, located("tumba", building(10, 182, 2_500)))
    quiet = bo.get("/me/options?district=Tumba")
    expect quiet.json_at("options") == lately.json_at("options")
    expect column(quiet, "district", "elsewhere") == ["kista"]
    expect range_column(quiet, "elsewhere") == [some((612, 946))]
    expect column(quiet, "days_saved", "elsewhere") == ["null"]
    expect not quiet.contains("has_let_lately")
    expect column(bo.get("/me/options"), "district") == ["tumba", "kista"]
  })
}

fn three_runs_and_alby() -> List<Rental> {
  run("farsta", 4_000)
    + run("kista", 3_400)
    + run("solna", 3_200)
    + located("alby", building(1, 5, 100))
}

test "a date that would fall before ready_on becomes that day" with scenarios {
  with_server(() => {
    post_all(landlord("ann"), three_runs_and_alby())
    bo = applicant_with("bo", tenant)
    for query in [ready_in(0), ready_in(612), "ready_on="] {
      expect bo.get("/me/forecast?district=Kista&{query}").body
        == bo.get("/me/forecast?district=Kista").body
    }

    for (days, range) in [
      (0, (612, 946)),
      (613, (613, 946)),
      (946, (946, 946)),
      (1_200, (1_200, 1_200)),
      (36_500, (36_500, 36_500)),
    ] {
      reply = bo.get("/me/forecast?district=Kista&{ready_in(days)}")
      expect range_in(reply) == range and reply.text_at("standing") == "catching_up"
      expect reply.int_at("days_behind") == 490 and reply.int_at("rentals") == 110
    }

    alby = bo.get("/me/forecast?district=Alby&{ready_in(700)}")
    expect alby.json_at("remaining") == "null" and alby.text_at("trend") == "too_few_rentals"
  })
}

test "homes that they'll be too old for by ready_on give no date" with scenarios {
  with_server(() => {
    post_all(landlord("ann"), up_to_age(25, run("kista", 3_200) + run("kista", 3_200)))
    bo = applicant_with("bo", samples.student)
    expect range_in(bo.get("/me/forecast?{ready_in(999)}")) == (999, 999)
    too_old = bo.get("/me/forecast?{ready_in(1_000)}")
    expect too_old.json_at("remaining") == "null"
    expect too_old.int_at("rentals") == 0 and too_old.int_at("rentals_outgrown") == 220

    // The homes that are left give their own range, which is later.
    post_all(landlord("cy"), run("kista", 3_500))
    expect range_in(bo.get("/me/forecast?{ready_in(999)}")) == (999, 999)
    rest = bo.get("/me/forecast?{ready_in(1_000)}")
    expect range_in(rest) == (1_000, 1_175) and rest.int_at("rentals_outgrown") == 220
  })
}

test "the rows' chances and order go by the ranges that are shown" with scenarios {
  with_server(() => {
    post_all(landlord("ann"), three_runs_and_alby())
    bo = applicant_with("bo", tenant)
    reply = bo.get("/me/options?{ready_in(700)}&by={days_ago(-700)}")
    expect column(reply, "district") == ["solna", "kista", "farsta", "alby"]
    expect range_column(reply) == [some((700, 700)), some((700, 946)), some((1_676, 2_321)), none]
    expect column(reply, "chance") == ["likely", "possible", "unlikely", "unknown"]
    expect reply.json_at("options.1.forecast")
      == bo.get("/me/forecast?district=Kista&{ready_in(700)}").body

    expect column(bo.get("/me/options?{ready_in(945)}"), "district")[..2] == ["solna", "kista"]
    expect column(bo.get("/me/options?{ready_in(946)}"), "district")[..2] == ["kista", "solna"]
    for query in [ready_in(0), "ready_on="] {
      expect bo.get("/me/options?{query}").body == bo.get("/me/options").body
    }
  })
}

test "another district saves only the days after ready_on" with scenarios {
  with_server(() => {
    post_all(landlord("ann"), three_runs_and_alby())
    bo = applicant_with("bo", tenant)
    soon = bo.get("/me/options?district=Farsta&{ready_in(700)}")
    expect column(soon, "district", "elsewhere") == ["solna", "kista"]
    expect column(soon, "days_saved", "elsewhere") == ["1621", "1375"]

    late = bo.get("/me/options?district=Farsta&{ready_in(2_320)}")
    expect range_column(late) == [some((2_320, 2_321))]
    expect column(late, "district", "elsewhere") == ["kista", "solna"]
    expect column(late, "days_saved", "elsewhere") == ["1", "1"]
    expect bo.get("/me/options?district=Farsta&{ready_in(2_321)}").json_at("elsewhere") == "[]"
  })
}

test "someone who is ahead waits until ready_on, and that queue still comes first" with scenarios {
  with_server(() => {
    post_all(landlord("ann"), run("tumba", 2_900) + run("kista", 3_400))
    bo = applicant_with("bo", tenant)
    tumba = bo.get("/me/forecast?district=Tumba&{ready_in(400)}")
    expect tumba.text_at("standing") == "ahead" and tumba.int_at("days_behind") == -10
    expect range_in(tumba) == (400, 400)

    reply = bo.get("/me/options?{ready_in(1_000)}")
    expect column(reply, "district") == ["tumba", "kista"]
    expect range_column(reply) == [some((1_000, 1_000)), some((1_000, 1_000))]
  })
}

test "a queue that closes before ready_on gives no chance, and saves no days" with scenarios {
  with_server(() => {
    post_all(landlord("ann"), up_to_age(25, run("kista", 2_900)) + run("farsta", 4_000))
    bo = applicant_with("bo", samples.student)
    in_time = bo.get("/me/options?district=Farsta&{ready_in(999)}")
    expect range_column(in_time, "elsewhere") == [some((999, 999))]

    too_old = "{ready_in(1_000)}&by={days_ago(-3_000)}"
    expect bo.get("/me/options?district=Farsta&{too_old}").json_at("elsewhere") == "[]"
    kista = bo.get("/me/options?district=Kista&{too_old}")
    expect range_column(kista) == [none] and column(kista, "chance") == ["unknown"]
    expect column(kista, "open_until") == ["{days_ago(-999)}"]
    expect column(kista, "district", "elsewhere") == ["farsta"]
  })
}

test "a building that's let in a day doesn't decide a forecast, but is still counted"
    with scenarios {
  with_server(() => {
    (cy, bo) = (landlord("cy"), applicant_with("bo", tenant))
    post_all(landlord("ann"), run("farsta", 3_400))
    post_all(cy, building(40, 30, 1_000))
    forecast = bo.get("/me/forecast")
    expect forecast.text_at("standing") == "catching_up" and range_in(forecast) == (596, 950)
    expect forecast.int_at("days_behind") == 495
    expect forecast.int_at("rentals") == 150 and forecast.int_at("rentals_outgrown") == 0

    pace = bo.get("/pace")
    expect pace.json_at("days_per_year") == `{"slowest":158,"typical":182,"fastest":209}`
    expect pace.int_at("years.2.rentals") == 77 and bo.get("/waits").int_at("rentals") == 150
    expect bo.get("/me/options").json_at("options.0.last_year")
      == `{"rentals":77,"could_have_won":40}`

    replace_all(cy, building(40, 30, 6_000))
    expect bo.get("/me/forecast").body == forecast.body
  })
}

// Returns a forecast's standing, and how many rentals it keeps and leaves out as outgrown.
fn basis_of(reply: Reply) -> (Text, Int, Int) {
  (reply.text_at("standing"), reply.int_at("rentals"), reply.int_at("rentals_outgrown"))
}

test "neither ready_on nor joining earlier takes away the range of unrestricted homes"
    with scenarios {
  with_server(() => {
    turns_23_in_51_days = Applicant { joined_on: days_ago(1_000), born_on: day("2004-04-21") }
    (cy, bo) = (landlord("cy"), applicant_with("bo", turns_23_in_51_days))
    post_all(cy, up_to_age(23, run("farsta", 1_200)))
    post_all(
      landlord("ann"),
      up_to_age(22, run("farsta", 1_200))
        + up_to_age(30, stuck_run("farsta", 1_600))
        + run("farsta", 1_400),
    )

    for (days, range) in [
      (0, (612, 946)),
      (417, (612, 946)),
      (612, (612, 946)),
      (2_000, (2_000, 2_000)),
    ] {
      reply = bo.get("/me/forecast?{ready_in(days)}")
      expect basis_of(reply) == ("catching_up", 110, 330) and range_in(reply) == range
    }

    for i in 0..110 { expect cy.delete("/rentals/{i}").status() == 204 }
    _ = save_details(bo, Applicant { ..turns_23_in_51_days, joined_on: days_ago(1_100) })
    earlier = bo.get("/me/forecast")
    expect basis_of(earlier) == ("catching_up", 110, 220) and range_in(earlier) == (434, 717)
  })
}

const turns_26_in_417_days = Applicant { joined_on: days_ago(3_000), born_on: day("2002-04-21") }

test "youth homes that stand still don't hide the range of the others" with scenarios {
  with_server(() => {
    stuck = up_to_age(25, stuck_run("farsta", 3_600))
    post_all(landlord("ann"), stuck + stuck + run("farsta", 3_400))
    bo = applicant_with("bo", turns_26_in_417_days)
    for (days, range) in [(0, (612, 946)), (700, (700, 946))] {
      reply = bo.get("/me/forecast?{ready_in(days)}")
      expect basis_of(reply) == ("catching_up", 110, 220) and range_in(reply) == range
    }

    expect basis_of(bo.get("/me/forecast?kind=youth")) == ("not_catching_up", 220, 0)
  })
}

test "homes that close before ready_on give no standing, and hide no other district"
    with scenarios {
  with_server(() => {
    stuck = up_to_age(25, stuck_run("tumba", 2_500))
    post_all(landlord("ann"), stuck + stuck + run("kista", 3_400))
    bo = applicant_with("bo", turns_26_in_417_days)
    in_time = bo.get("/me/forecast?{ready_in(416)}")
    expect in_time.text_at("standing") == "ahead" and in_time.json_at("remaining") == "null"
    expect bo.get("/me/options?district=Tumba&{ready_in(416)}").json_at("elsewhere") == "[]"

    too_old = bo.get("/me/forecast?{ready_in(417)}")
    expect basis_of(too_old) == ("catching_up", 110, 220) and range_in(too_old) == (612, 946)
    tumba = bo.get("/me/options?district=Tumba&{ready_in(417)}")
    expect column(tumba, "forecast.standing") == ["unknown"]
    expect column(tumba, "forecast.trend") == ["too_few_rentals"]
    expect column(tumba, "forecast.rentals") == ["0"]
    expect column(tumba, "forecast.rentals_outgrown") == ["220"]
    expect column(tumba, "district", "elsewhere") == ["kista"]
    expect column(tumba, "days_saved", "elsewhere") == ["null"]
  })
}

// Four queues that moved at half pace until 150 days ago, or 130 for the one that has gone back.
fn four_endings() -> List<Rental> {
  located("steady", samples.history(ago => 3_100 + (ago - 150) / 2))
    + located("slow", samples.history(ago => 3_100 + (ago - 150) / if ago < 150 { 10 } else { 2 }))
    + located("stopped", samples.history(ago => 3_100 + max(ago - 150, 0) / 2))
    + located("back", samples.history(ago => 3_100 + max((ago - 130) / 2, (130 - ago) / 10)))
}

test "a queue that has stopped isn't recommended over one that still moves" with scenarios {
  with_server(() => {
    post_all(landlord("ann"), four_endings())
    bo = applicant_with("bo", tenant)
    reply = bo.get("/me/options?by={days_ago(-365)}")
    expect column(reply, "district") == ["steady", "slow", "stopped", "back"]
    expect range_column(reply) == [some((0, 86)), some((0, 1_947)), none, none]
    expect column(reply, "chance") == ["likely", "possible", "unknown", "unknown"]
    expect column(reply, "forecast.trend")[2..] == ["may_have_stopped", "may_have_stopped"]
    expect column(reply, "forecast.standing")[2..] == ["unknown", "unknown"]

    slow = bo.get("/me/options?district=slow")
    expect column(slow, "district", "elsewhere") == ["steady"]
    expect column(slow, "days_saved", "elsewhere") == ["1861"]

    stopped = anonymous().get("/pace?district=stopped")
    expect stopped.text_at("trend") == "may_have_stopped"
    expect stopped.json_at("days_per_year") == "null"

    cy = applicant_with("cy", Applicant { ..tenant, joined_on: days_ago(4_000) })
    ahead = cy.get("/me/forecast?district=stopped")
    expect ahead.text_at("standing") == "ahead" and ahead.json_at("remaining") == "null"
  })
}

type DaysAway = Int where 0 <= it <= 4_000

type Pick = Int where 0 <= it <= 7

data MadeUpQueue { is_elsewhere: Bool, restrictions: Pick, lead: Pick, scatter: Pick }

// Returns a home for every fifth week of the last three years, and one that's older.
fn MadeUpQueue.homes(self, elsewhere: District) -> List<Rental> {
  restrictions = [
    Restrictions {},
    Restrictions { students_only: true },
    Restrictions { students_only: true, max_age: 25 },
    Restrictions { max_age: 22 },
    Restrictions { max_age: 25 },
    Restrictions { max_age: 30 },
    Restrictions { min_age: 23 },
    Restrictions { min_age: 55 },
  ][@restrictions]

  List.filled_by(33, i => {
    joined = days_ago(2_600 + 250 * @lead + 20 * i + i % 3 * 30 * @scatter)
    Rental {
      ..samples.rental(joined, days_ago(35 * i)),
      district: if @is_elsewhere { elsewhere } else { "farsta" },
      rent: 8_000 + i % 9,
      restrictions,
    }
  })
}

test "the rows cover each home once, and each has the reply of /me/forecast" (
  queues: [MadeUpQueue; 4],
  made_up: MadeUpName,
  days: DaysAway,
) with scenarios {
  with_server(() => {
    elsewhere = District.read(made_up) else "kista"
    post_all(landlord("ann"), queues[..2].flat_map(queue => queue.homes(elsewhere)))
    post_all(landlord("cy"), queues[2..].flat_map(queue => queue.homes(elsewhere)))
    bo = applicant_with("bo", samples.student)
    for (wishes, ready) in [("", ""), ("max_rent=8007", ""), ("", ready_in(days))] {
      query = "{wishes}&{ready}"
      reply = bo.get("/me/options?{query}")
      var homes = 0
      for i in 0..reply.int_at("queues") {
        (district, kind) =
          (reply.text_at("options.{i}.district"), reply.text_at("options.{i}.kind"))
        alone = bo.get("/me/forecast?district={district.percent_encode()}&kind={kind}&{query}")
        expect reply.json_at("options.{i}.forecast") == alone.body
        homes += alone.int_at("rentals") + alone.int_at("rentals_outgrown")
      }

      expect homes == bo.get("/waits?{wishes}").int_at("rentals")
    }
  })
}

test "options take a member with details, and an approved landlord's rentals" with scenarios {
  with_server(() => {
    expect anonymous().get("/me/options").status() == 401
    expect sign_up("cy").get("/me/options").status() == 404

    (bo, no_options) =
      (applicant_with("bo", samples.student), `{"queues":0,"options":[],"elsewhere":[]}`)
    expect bo.get("/me/options").body == no_options
    post_all(landlord("ann"), [ten_years])
    expect log_in("boss").delete("/landlords/ann").status() == 204
    expect bo.get("/me/options").body == no_options
  })
}

test "homes that they'll outgrow don't take with them the ones that they won't" with scenarios {
  with_server(() => {
    bo = applicant_with("bo", Applicant { joined_on: days_ago(700), born_on: day("2003-03-01") })
    up_to_30 = samples.history(ago => 2_000 + ago)
    post_all(landlord("ann"), up_to_age(30, up_to_30))

    // Bo is 24, and will be 28 at most.
    alone = bo.get("/me/forecast")
    expect alone.text_at("remaining.latest") == "2031-04-26"

    post_all(landlord("cy"), up_to_age(25, run("farsta", 2_600)))
    both = bo.get("/me/forecast")
    expect both.json_at("remaining") == alone.json_at("remaining")
    expect both.int_at("rentals") == 110 and both.int_at("rentals_outgrown") == 110
  })
}
