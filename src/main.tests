// These tests run the real server on a simulated network, disk and clock, from 1 March 2027.
import json
import server/scenarios { Reply, TestClient, anonymous, kill, start, wait }
import ./applicant { Applicant }
import ./district { District }
import ./rental { Rental, Restrictions, Rooms }
import ./samples {
  building, day, days_ago, easy_rental, located, one_of_each_limit, restricted, run, stuck_run,
  ten_years, tenant, up_to_age,
}
import ./scenes/helpers {
  MadeUpName, all_differ, applicant_with, column, homes_for_every_search, landlord, log_in,
  post_all, post_rental, range_column, range_in, ready_in, replace_all, save_details, search_all,
  sign_up,
}

pub fn with_server(scenario: fn()) {
  scenarios.run(main, settings: ["ADMIN_NAME=boss", "ADMIN_PASSWORD=boss password"], scenario)
}

test "anyone can see the waits for a combination of wishes" with scenarios {
  with_server(() => {
    (ann, guest) = (landlord("ann"), anonymous())
    expect guest.get("/waits").json_at("waits") == "null"
    for i, home in [
      samples.rental(days_ago(1_000), days_ago(0)),
      samples.rental(days_ago(3_094), days_ago(1_094)),
      samples.rental(days_ago(9_095), days_ago(1_095)),
      Rental { ..ten_years, district: "Södermalm", rooms: 1.5, rent: 9_000 },
    ] {
      expect post_rental(ann, "{i}", home).status() == 201
    }

    all = guest.get("/waits")
    expect all.int_at("rentals") == 3 and all.json_at("waits.median") == `{"days":2000,"years":5.5}`
    expect all.text_at("by_district.1.district") == "södermalm"
    expect all.int_at("by_district.0.rentals") == 2
      and all.int_at("by_rooms.0.median.days") == 3_652
    expect guest.get("/waits?from=2000-01-01").int_at("waits.longest.days") == 8_000
    expect guest.get("/waits?to=2027-02-28&max_rent=8000").int_at("rentals") == 2
    expect guest.get("/waits?district=S%C3%96DERMALM&district=Kista").int_at("rentals") == 1
    expect guest.get("/waits?min_rooms=1.5&max_rooms=1.5&min_area=50").int_at("rentals") == 1
    for query in ["min_rooms=3&max_rooms=2", "from=2027-03-02", "max_rent=cheap"] {
      expect guest.get("/waits?{query}").status() == 400
    }
  })
}

test "a restricted home is in the waits only of someone who qualifies" with scenarios {
  with_server(() => {
    (ann, bo) = (landlord("ann"), sign_up("bo"))
    _ = post_rental(ann, "a", ten_years)
    _ = post_rental(ann, "b", Rental {
      ..ten_years,
      restrictions: Restrictions { students_only: true },
    })

    for client in [anonymous(), bo] { expect client.get("/waits").int_at("rentals") == 1 }

    details = samples.applicant(days_ago(100))
    _ = save_details(bo, details)
    expect bo.get("/waits").int_at("rentals") == 1
    _ = save_details(bo, Applicant { ..details, is_student: true })
    expect bo.get("/waits").int_at("rentals") == 2
  })
}

test "a caller is told how many homes are hidden from them" with scenarios {
  with_server(() => {
    adults = restricted(Restrictions { min_age: 18 }, run("farsta", 5_000))
    post_all(landlord("ann"), adults + building(1, 5, 100))
    bo = applicant_with("bo", tenant)
    for (client, shown, hidden) in [(anonymous(), 1, 110), (bo, 111, 0)] {
      waits = client.get("/waits")
      expect waits.int_at("rentals") == shown and waits.int_at("rentals_restricted") == hidden
      expect client.get("/pace").int_at("rentals_restricted") == hidden
    }
  })
}

type LetAgo = Int where 1_090 <= it <= 1_100

data LimitedHome { restrictions: Restrictions, let_ago: LetAgo, is_wished: Bool }

test "each home that meets the wishes in the period is counted, or else reported as restricted" (
  made_up: [LimitedHome; 6],
) with scenarios {
  with_server(() => {
    homes = made_up.map(it => {
      Rental {
        ..samples.rental(days_ago(2_000), days_ago(it.let_ago)),
        restrictions: it.restrictions,
        rent: if it.is_wished { 8_000 } else { 8_001 },
      }
    })

    post_all(landlord("ann"), homes)
    post_all(landlord("cy"), homes)
    expect log_in("boss").delete("/landlords/cy").status() == 204

    current = made_up.count(it => it.is_wished and it.let_ago < 1_095)
    chosen = made_up.count(it => it.is_wished and 1_093 <= it.let_ago <= 1_097)
    member = applicant_with("bo", Applicant { ..tenant, income: 20_000, household: 2 })
    for client in [anonymous(), sign_up("di"), member] {
      waits = client.get("/waits?max_rent=8000")
      expect waits.int_at("rentals") + waits.int_at("rentals_restricted") == current
      expect client.get("/pace?max_rent=8000").int_at("rentals_restricted")
        == waits.int_at("rentals_restricted")

      period = client.get("/waits?max_rent=8000&from={days_ago(1_097)}&to={days_ago(1_093)}")
      expect period.int_at("rentals") + period.int_at("rentals_restricted") == chosen
    }
  })
}

test "the lowest minimums hide no home, and are still shown as they were posted" with scenarios {
  with_server(() => {
    (ann, bo) = (landlord("ann"), applicant_with("bo", tenant))
    lowest = Restrictions { min_age: 0, min_income: 0, min_household: 1 }
    post_all(ann, restricted(lowest, run("solna", 2_900)))
    for client in [anonymous(), bo] {
      waits = client.get("/waits?district=Solna")
      expect waits.int_at("rentals") == 110 and waits.int_at("rentals_restricted") == 0
    }

    expect ann.get("/rentals").json_at("rentals.0.restrictions") == as_json(lowest)
    expect bo.get("/me/homes").json_at("homes.0.restrictions") == as_json(lowest)
  })
}

test "an applicant sees the homes that they could have won, latest first" with scenarios {
  with_server(() => {
    (ann, bo) = (landlord("ann"), sign_up("bo"))
    for i in 1..=3 {
      _ = post_rental(ann, "{i}", samples.rental(days_ago(1_000 * i), days_ago(9 - i)))
    }

    for_seniors = Rental { ..ten_years, restrictions: Restrictions { min_age: 55 } }
    _ = post_rental(ann, "seniors", for_seniors)
    expect bo.get("/me/homes").status() == 404

    for (days_in_line, wins) in [(0, 0), (1_000, 0), (1_001, 1), (3_000, 2), (5_000, 3)] {
      _ = save_details(bo, samples.applicant(days_ago(days_in_line)))
      homes = bo.get("/me/homes")
      expect homes.int_at("could_have_won") == wins and homes.int_at("homes.size") == wins
      expect homes.int_at("out_of") == 3
    }

    expect bo.get("/me/homes?limit=1").int_at("homes.0.wait_days") == 2_994
    expect bo.get("/me/homes?offset=2").int_at("homes.0.wait_days") == 992
    expect bo.get("/me/homes?offset=9").int_at("homes.size") == 0
    expect bo.get("/me/homes?max_rent=7999").int_at("could_have_won") == 0
  })
}

test "anyone can see how quickly the winning date moves" with scenarios {
  with_server(() => {
    post_all(landlord("ann"), samples.half_pace())
    reply = anonymous().get("/pace")
    expect reply.text_at("trend") == "advancing" and reply.int_at("days_per_year.typical") == 182
    expect reply.int_at("years.size") == 3 and reply.text_at("years.2.from") == "2026-03-02"
    expect reply.int_at("years.2.rentals") == 37
    expect reply.text_at("years.2.winning_date") == "{days_ago(4_090)}"

    elsewhere = anonymous().get("/pace?district=Kista")
    expect elsewhere.body
      == `{"trend":"too_few_rentals","days_per_year":null,"years":[],"rentals_restricted":0}`
  })
}

test "an applicant gets a range for their wait, until the evidence goes stale" with scenarios {
  with_server(() => {
    post_all(landlord("ann"), samples.half_pace())
    bo = sign_up("bo")
    _ = save_details(bo, samples.applicant(days_ago(3_000)))
    reply = bo.get("/me/forecast")
    expect reply.text_at("standing") == "catching_up" and reply.int_at("days_behind") == 1_090
    expect reply.int_at("waited.days") == 3_000 and reply.int_at("rentals") == 110
    expect range_in(reply) == (1_676, 2_321)
    expect bo.get("/me/forecast?min_rooms=3").json_at("remaining") == "null"

    kill()
    wait(24h * 300)
    start([])
    stale = log_in("bo").get("/me/forecast")
    expect stale.text_at("trend") == "too_few_rentals" and stale.json_at("remaining") == "null"
  })
}

test "both routes say why there's no date" with scenarios {
  with_server(() => {
    ann = landlord("ann")
    bo = applicant_with("bo", samples.applicant(days_ago(3_000)))
    post_all(ann, samples.half_pace())
    burst = List.filled_by(110, i => samples.rental(days_ago(4_000 + i), days_ago(310 + i)))
    for (rentals, trend, standing) in [
      (stuck_run("farsta", 4_000), "not_advancing", "not_catching_up"),
      (samples.history(ago => 4_000 + max(ago, 182)), "not_advancing", "not_catching_up"),
      (samples.history(ago => 4_000 + ago / 10 + ago / 10 % 9 * 500), "too_scattered", "unknown"),
      (burst, "too_short_a_history", "unknown"),
    ] {
      replace_all(ann, rentals)
      forecast = bo.get("/me/forecast")
      expect forecast.json_at("remaining") == "null" and forecast.text_at("standing") == standing
      for reply in [forecast, bo.get("/pace")] {
        expect reply.text_at("trend") == trend and reply.json_at("days_per_year") == "null"
      }
    }
  })
}

// For someone who isn't ahead, and whose rentals can't tell if they're catching up.
fn expect_unknown(client: TestClient, trend: Str) {
  forecast = client.get("/me/forecast")
  for reply in [forecast, client.get("/pace")] {
    expect reply.text_at("trend") == trend and reply.json_at("days_per_year") == "null"
  }

  expect forecast.text_at("standing") == "unknown" and forecast.json_at("remaining") == "null"
}

test "two buildings that were each let in a day give no date" with scenarios {
  with_server(() => {
    post_all(landlord("ann"), building(10, 100, 4_050) + building(10, 600, 4_300))
    bo = applicant_with("bo", samples.applicant(days_ago(3_000)))
    expect_unknown(bo, "too_few_days")
    expect bo.get("/me/forecast").int_at("days_behind") == 1_050
  })
}

test "ten rentals on nine days give no date" with scenarios {
  with_server(() => {
    (ann, bo) = (landlord("ann"), applicant_with("bo", samples.applicant(days_ago(3_000))))
    post_all(ann, samples.half_pace_on(List.filled_by(20, i => 40 * i) + [0]))
    expect range_in(bo.get("/me/forecast")) == (1_338, 3_804)

    expect ann.delete("/rentals/9").status() == 204  // the one from 360 days ago
    expect_unknown(bo, "too_few_days")
  })
}

test "a queue in which nothing has been let for eleven months gives no date" with scenarios {
  with_server(() => {
    post_all(landlord("ann"), samples.half_pace_on(List.filled_by(380, i => 336 + 2 * i)))
    expect_unknown(applicant_with("bo", samples.applicant(days_ago(3_000))), "no_recent_rentals")
  })
}

test "a date takes a rental that's under 182 days old" with scenarios {
  with_server(() => {
    (ann, bo) = (landlord("ann"), applicant_with("bo", samples.applicant(days_ago(3_000))))
    post_all(ann, samples.half_pace_on(List.filled_by(91, i => 182 + 10 * i)))
    expect_unknown(bo, "no_recent_rentals")

    expect post_rental(ann, "latest", samples.half_pace_on([181])[0]).status() == 201
    expect range_in(bo.get("/me/forecast")) == (1_659, 2_411)
  })
}

test "a quarter that's too scattered to tell doesn't say that someone isn't catching up"
    with scenarios {
  with_server(() => {
    // Only the quarter shows a standstill, with moves from -1,710 to -285 days in 90.
    post_all(
      landlord("ann"),
      List.filled_by(37, i => {
        samples.rental(days_ago(4_000 + 15 * i + 300 * (6 - i % 7)), days_ago(30 * i))
      }),
    )

    expect_unknown(applicant_with("bo", samples.applicant(days_ago(3_000))), "too_scattered")
  })
}

test "a queue that stood still gets no date just because its rentals stop" with scenarios {
  with_server(() => {
    post_all(landlord("ann"), samples.history(ago => 4_000 + max(ago, 182)))
    bo = applicant_with("bo", samples.applicant(days_ago(3_900)))
    expect bo.get("/me/forecast").text_at("trend") == "not_advancing"

    kill()
    wait(24h * 183)
    start([])
    forecast = log_in("bo").get("/me/forecast")
    expect forecast.json_at("remaining") == "null"
    expect forecast.text_at("standing") == "not_catching_up"
    expect anonymous().get("/pace").text_at("trend") == "not_advancing"
  })
}

test "a queue that has slowed to a crawl doesn't tell someone behind that their wait is over"
    with scenarios {
  with_server(() => {
    // It moved a day each day until a year ago, and has moved six days since.
    post_all(landlord("ann"), samples.history(ago => 4_000 + max(ago, 365) + ago / 60))
    bo = applicant_with("bo", samples.applicant(days_ago(4_300)))
    expect bo.get("/me/homes").int_at("could_have_won") == 0

    // Bo joined 65 days after today's winner, which is over ten years at that pace.
    expect bo.get("/me/forecast").int_at("remaining.at_most.days") > 3_650
    expect bo.get("/pace").int_at("days_per_year.slowest") <= 6
  })
}

test "the figures for each year, district and size are their own rentals'" with scenarios {
  with_server(() => {
    (ann, guest) = (landlord("ann"), anonymous())
    post_all(ann, samples.half_pace())

    // It moves 240, 275 and 310 days in 550. The oldest year's median winner joined 4,455 days ago,
    // and got a home 910 days ago.
    reply = guest.get("/pace")
    expect reply.json_at("days_per_year") == `{"slowest":159,"typical":182,"fastest":205}`
    expect reply.text_at("years.0.from") == "{days_ago(1_094)}"
    expect reply.text_at("years.0.to") == "{days_ago(730)}"
    expect reply.text_at("years.0.winning_date") == "{days_ago(4_455)}"
    expect reply.int_at("years.0.median_wait.days") == 3_545

    homes: List<(District, Rooms, Int)> = [
      ("kista", 3, 100),
      ("kista", 1, 400),
      ("kista", 1, 900),
      ("solna", 3, 200),
      ("solna", 3, 300),
    ]
    post_all(
      landlord("cy"),
      homes.map(((district, rooms, waited)) => {
        Rental { ..samples.rental(days_ago(waited), days_ago(0)), district, rooms }
      }),
    )

    waits = guest.get("/waits?district=kista&district=solna")
    for (row, key, value, rentals, median) in [
      ("by_district.0", "district", `"solna"`, 2, 200),
      ("by_district.1", "district", `"kista"`, 3, 400),
      ("by_rooms.0", "rooms", "1.0", 2, 400),
      ("by_rooms.1", "rooms", "3.0", 3, 200),
    ] {
      expect waits.json_at("{row}.{key}") == value and waits.int_at("{row}.rentals") == rentals
      expect waits.int_at("{row}.median.days") == median
    }
  })
}

test "every route's day turns at midnight in Stockholm" with scenarios {
  with_server(() => {
    // Bo turns 47 tomorrow, when the other home will be three years old.
    bo = applicant_with("bo", Applicant { joined_on: days_ago(5_000), born_on: day("1980-03-02") })
    post_all(landlord("ann"), [
      Rental { ..ten_years, restrictions: Restrictions { max_age: 46 } },
      samples.rental(days_ago(4_000), days_ago(1_094)),
    ])

    // It's 23:59 there, and then 00:01, which is still 1 March in UTC.
    for (later, current, waited) in [(13h + 59m, 2, 5_000), (2m, 0, 5_001)] {
      wait(later)
      expect bo.get("/waits").int_at("rentals") == current
      expect bo.get("/pace").int_at("years.size") == if current == 2 { 2 } else { 1 }
      expect bo.get("/me/forecast").int_at("rentals") == current
      expect bo.get("/me/forecast").int_at("waited.days") == waited
      expect bo.get("/me/options").int_at("queues") == current / 2
      expect bo.get("/me/options?by=2027-03-01").status() == if current == 2 { 200 } else { 400 }
      expect bo.get("/me/forecast?ready_on=2027-03-01").status()
        == if current == 2 { 200 } else { 400 }
      expect bo.get("/me/compromise").int_at("homes") == current
    }
  })
}

test "a compromise leads only to recent homes that the applicant could have won" with scenarios {
  with_server(() => {
    last_year = samples.rental(days_ago(3_000), days_ago(365))
    post_all(landlord("ann"), [
      last_year,
      Rental { ..last_year, rent: 8_100, winner_joined_on: days_ago(6_000) },
      Rental { ..last_year, rent: 8_200, rented_on: days_ago(1_095) },
      Rental { ..last_year, rent: 8_300, restrictions: Restrictions { students_only: true } },
      Rental { ..last_year, rent: 8_400, restrictions: Restrictions { max_age: 45 } },
      Rental { ..last_year, rent: 8_500 },
      Rental { ..last_year, district: "kista" },
    ])

    bo = sign_up("bo")  // who has turned 46 since last year
    _ = save_details(bo, samples.applicant(days_ago(5_000)))
    reply = bo.get("/me/compromise?max_rent=8000&district=Farsta")
    expect reply.int_at("homes") == 1
    expect reply.json_at("smallest") == `{"change":{"max_rent":8500},"price":500,"more_homes":1}`
    expect reply.text_at("for_each_wish.1.change.district") == "kista"
    expect bo.get("/me/compromise?max_rent=8500&district=Farsta").int_at("homes") == 2
    expect bo.get("/me/compromise").json_at("smallest") == "null"
  })
}

test "every search keeps to the wished kinds" with scenarios {
  with_server(() => {
    post_all(landlord("ann"), one_of_each_limit())
    bo = applicant_with("bo", samples.student)
    for (query, count) in [
      ("", 4),
      ("kind=youth", 1),
      ("kind=ordinary", 2),
      ("kind=youth&kind=student", 2),
    ] {
      expect bo.get("/waits?{query}").int_at("rentals") == count
      expect bo.get("/pace?{query}").int_at("years.0.rentals") == count
      expect bo.get("/me/homes?{query}").int_at("could_have_won") == count
      expect bo.get("/me/forecast?{query}").int_at("rentals") == count
      expect bo.get("/me/compromise?{query}").int_at("homes") == count
    }

    expect bo.get("/waits?kind=senior").int_at("rentals") == 0
    expect anonymous().get("/waits?kind=student").int_at("rentals") == 0
  })
}

test "a compromise draws only on homes of the wished kinds" with scenarios {
  with_server(() => {
    post_all(landlord("ann"), [
      easy_rental(Restrictions { students_only: true }, rent: 8_100),
      easy_rental(Restrictions {}, rent: 8_500),
    ])

    bo = applicant_with("bo", samples.student)
    for (kinds, rent) in [("", 8_100), ("&kind=ordinary", 8_500)] {
      reply = bo.get("/me/compromise?max_rent=8000{kinds}")
      expect reply.json_at("smallest.change") == "\{\"max_rent\":{rent}}"
      expect reply.json_at("for_each_wish") == "[{reply.json_at("smallest")}]"
    }

    for query in ["max_rent=8000&kind=youth", "kind=youth"] {
      expect bo.get("/me/compromise?{query}").body
        == `{"homes":0,"smallest":null,"for_each_wish":[]}`
    }
  })
}

fn four_runs() -> List<Rental> {
  run("farsta", 4_000)
    + run("kista", 3_400)
    + restricted(Restrictions { students_only: true }, run("farsta", 3_200))
    + restricted(Restrictions { min_age: 55 }, run("solna", 2_000))
}

// The student is ahead in Tumba and Haninge, and has a range in Haninge, Bromma and Kista.
fn six_districts() -> List<Rental> {
  run("kista", 3_400)
    + run("bromma", 3_400)
    + run("haninge", 2_900)
    + stuck_run("tumba", 2_500)
    + stuck_run("solna", 3_100)
    + located("alby", building(1, 5, 100))
}

test "each district and kind gets the forecast that it would get alone" with scenarios {
  with_server(() => {
    post_all(landlord("ann"), four_runs())
    bo = applicant_with("bo", samples.student)
    reply = bo.get("/me/options")
    expect reply.int_at("queues") == 3
    expect column(reply, "district") == ["farsta", "kista", "farsta"]
    expect column(reply, "kind") == ["student", "ordinary", "ordinary"]
    expect range_column(reply) == [some((257, 487)), some((612, 946)), some((1_676, 2_321))]
    expect column(reply, "last_year.rentals") == ["37", "37", "37"]
    expect column(reply, "last_year.could_have_won") == ["0", "0", "0"]
    expect column(reply, "open_until") == ["null", "null", "null"]
    expect column(reply, "chance") == ["null", "null", "null"]
    expect reply.json_at("elsewhere") == "[]"
    expect reply.json_at("options.0.forecast")
      == bo.get("/me/forecast?district=Farsta&kind=student").body

    cy = applicant_with("cy", Applicant { ..samples.student, is_student: false })
    for ordinary in [bo.get("/me/options?kind=ordinary"), cy.get("/me/options")] {
      expect ordinary.int_at("queues") == 2
      expect ordinary.json_at("options")
        == "[{reply.json_at("options.1")},{reply.json_at("options.2")}]"
    }

    page = bo.get("/me/options?offset=1&limit=1")
    expect page.int_at("queues") == 3 and column(page, "district") == ["kista"]
    expect bo.get("/me/options?offset=9").json_at("options") == "[]"
  })
}

test "a chance goes by where the day falls in the range" with scenarios {
  with_server(() => {
    post_all(landlord("ann"), four_runs())
    bo = applicant_with("bo", samples.student)
    for (days, kista) in [
      (611, "unlikely"),
      (612, "possible"),
      (945, "possible"),
      (946, "likely"),
    ] {
      reply = bo.get("/me/options?by={days_ago(-days)}")
      expect column(reply, "chance") == ["likely", kista, "unlikely"]
    }

    for (by, chance) in [("2027-03-01", "unlikely"), ("9999-12-31", "likely"), ("", "null")] {
      expect column(bo.get("/me/options?by={by}"), "chance") == [chance, chance, chance]
    }
  })
}

test "queues where they're ahead come first, and then those with a range" with scenarios {
  with_server(() => {
    post_all(landlord("ann"), six_districts())
    reply = applicant_with("bo", samples.student).get("/me/options?by={days_ago(-1_000)}")
    expect column(reply, "district") == ["tumba", "haninge", "bromma", "kista", "solna", "alby"]
    expect column(reply, "forecast.standing")
      == ["ahead", "ahead", "catching_up", "catching_up", "not_catching_up", "unknown"]
    expect column(reply, "chance")
      == ["unknown", "likely", "likely", "likely", "unknown", "unknown"]
    expect range_column(reply)[..2] == [none, some((0, 0))]
    expect reply.text_at("options.5.forecast.trend") == "too_few_rentals"
    expect column(reply, "last_year.could_have_won") == ["37", "20", "0", "0", "0", "1"]
    expect reply.int_at("options.5.last_year.rentals") == 1
  })
}

test "a youth queue shows when it closes, and its last year even if they'll outgrow it"
    with scenarios {
  with_server(() => {
    post_all(landlord("ann"), up_to_age(25, run("farsta", 3_200) + run("kista", 4_000)))
    reply = applicant_with("bo", samples.student).get("/me/options?by={days_ago(-3_000)}")
    expect column(reply, "district") == ["farsta", "kista"]
    expect column(reply, "kind") == ["youth", "youth"]
    expect column(reply, "chance") == ["likely", "unknown"]
    expect range_column(reply) == [some((257, 487)), none]
    expect reply.int_at("options.1.forecast.rentals") == 0
    expect reply.int_at("options.1.forecast.rentals_outgrown") == 110
    expect reply.int_at("options.1.last_year.rentals") == 37
    expect column(reply, "open_until") == ["{days_ago(-999)}", "{days_ago(-999)}"]

    leaper = applicant_with("cy", Applicant { ..samples.student, born_on: day("2004-02-29") })
    expect column(leaper.get("/me/options"), "open_until") == ["2030-02-28", "2030-02-28"]
  })
}

test "one home with no age limit keeps a queue open" with scenarios {
  with_server(() => {
    post_all(landlord("ann"), one_of_each_limit())
    reply = applicant_with("bo", samples.student).get("/me/options")
    expect column(reply, "kind") == ["ordinary", "student", "youth"]
    expect column(reply, "open_until") == ["null", "2029-11-24", "2039-11-24"]
  })
}

test "other districts are shown with the days that they'd save" with scenarios {
  with_server(() => {
    post_all(landlord("ann"), four_runs())
    cy = applicant_with("cy", Applicant { ..samples.student, is_student: false })
    not_a_student = cy.get("/me/options?district=Farsta")
    expect not_a_student.int_at("queues") == 1
    expect column(not_a_student, "district", "elsewhere") == ["kista"]
    expect column(not_a_student, "days_saved", "elsewhere") == ["1375"]

    bo = applicant_with("bo", samples.student)
    farsta = bo.get("/me/options?district=Farsta")
    expect column(farsta, "kind") == ["student", "ordinary"]
    expect farsta.json_at("elsewhere") == "[]"

    kista = bo.get("/me/options?district=Kista&offset=1")
    expect kista.json_at("options") == "[]"
    expect column(kista, "district", "elsewhere") == ["farsta"]
    expect column(kista, "kind", "elsewhere") == ["student"]
    expect column(kista, "days_saved", "elsewhere") == ["459"]

    // Each is a whole row, with one more field.
    solna = bo.get("/me/options?district=Solna")
    expect solna.int_at("queues") == 0 and solna.int_at("elsewhere.size") == 3
    expect solna.json_at("elsewhere").replace(`,"days_saved":null`, "")
      == bo.get("/me/options").json_at("options")
    expect column(solna, "days_saved", "elsewhere") == ["null", "null", "null"]

    // The other wishes are kept.
    expect bo.get("/me/options?district=Kista&kind=ordinary").json_at("elsewhere") == "[]"
    expect bo.get("/me/options?district=Solna&max_rent=7999").json_at("elsewhere") == "[]"
  })
}

test "no other district is shown without a range, or to someone who is ahead" with scenarios {
  with_server(() => {
    post_all(landlord("ann"), six_districts())
    bo = applicant_with("bo", samples.student)
    solna = bo.get("/me/options?district=Solna&by={days_ago(-1_000)}")
    expect column(solna, "district", "elsewhere") == ["haninge", "bromma", "kista"]
    expect column(solna, "chance", "elsewhere") == ["likely", "likely", "likely"]
    for query in ["district=Tumba", "district=Tumba&district=Solna&offset=1"] {
      expect bo.get("/me/options?{query}").json_at("elsewhere") == "[]"
    }
  })
}

test "being ahead hides other districts only if that queue has let a home in under 182 days"
    with scenarios {
  with_server(() => {
    (ann, bo) = (landlord("ann"), applicant_with("bo", tenant))
    post_all(ann, located("tumba", building(10, 181, 2_500)) + run("kista", 3_400))
    lately = bo.get("/me/options?district=Tumba")
    expect column(lately, "forecast.standing") == ["ahead"]
    expect column(lately, "forecast.remaining") == ["null"]
    expect lately.json_at("elsewhere") == "[]"

    replace_all(ann, located("tumba", building(10, 182, 2_500)))
    quiet = bo.get("/me/options?district=Tumba")
    expect quiet.json_at("options") == lately.json_at("options")
    expect column(quiet, "district", "elsewhere") == ["kista"]
    expect range_column(quiet, "elsewhere") == [some((612, 946))]
    expect column(quiet, "days_saved", "elsewhere") == ["null"]
    expect not quiet.contains("has_let_lately")
    expect column(bo.get("/me/options"), "district") == ["tumba", "kista"]
  })
}

fn three_runs_and_alby() -> List<Rental> {
  run("farsta", 4_000)
    + run("kista", 3_400)
    + run("solna", 3_200)
    + located("alby", building(1, 5, 100))
}

test "a date that would fall before ready_on becomes that day" with scenarios {
  with_server(() => {
    post_all(landlord("ann"), three_runs_and_alby())
    bo = applicant_with("bo", tenant)
    for query in [ready_in(0), ready_in(612), "ready_on="] {
      expect bo.get("/me/forecast?district=Kista&{query}").body
        == bo.get("/me/forecast?district=Kista").body
    }

    for (days, range) in [
      (0, (612, 946)),
      (613, (613, 946)),
      (946, (946, 946)),
      (1_200, (1_200, 1_200)),
      (36_500, (36_500, 36_500)),
    ] {
      reply = bo.get("/me/forecast?district=Kista&{ready_in(days)}")
      expect range_in(reply) == range and reply.text_at("standing") == "catching_up"
      expect reply.int_at("days_behind") == 490 and reply.int_at("rentals") == 110
    }

    alby = bo.get("/me/forecast?district=Alby&{ready_in(700)}")
    expect alby.json_at("remaining") == "null" and alby.text_at("trend") == "too_few_rentals"
  })
}

test "homes that they'll be too old for by ready_on give no date" with scenarios {
  with_server(() => {
    post_all(landlord("ann"), up_to_age(25, run("kista", 3_200) + run("kista", 3_200)))
    bo = applicant_with("bo", samples.student)
    expect range_in(bo.get("/me/forecast?{ready_in(999)}")) == (999, 999)
    too_old = bo.get("/me/forecast?{ready_in(1_000)}")
    expect too_old.json_at("remaining") == "null"
    expect too_old.int_at("rentals") == 0 and too_old.int_at("rentals_outgrown") == 220

    // The homes that are left give their own range, which is later.
    post_all(landlord("cy"), run("kista", 3_500))
    expect range_in(bo.get("/me/forecast?{ready_in(999)}")) == (999, 999)
    rest = bo.get("/me/forecast?{ready_in(1_000)}")
    expect range_in(rest) == (1_000, 1_175) and rest.int_at("rentals_outgrown") == 220
  })
}

test "the rows' chances and order go by the ranges that are shown" with scenarios {
  with_server(() => {
    post_all(landlord("ann"), three_runs_and_alby())
    bo = applicant_with("bo", tenant)
    reply = bo.get("/me/options?{ready_in(700)}&by={days_ago(-700)}")
    expect column(reply, "district") == ["solna", "kista", "farsta", "alby"]
    expect range_column(reply) == [some((700, 700)), some((700, 946)), some((1_676, 2_321)), none]
    expect column(reply, "chance") == ["likely", "possible", "unlikely", "unknown"]
    expect reply.json_at("options.1.forecast")
      == bo.get("/me/forecast?district=Kista&{ready_in(700)}").body

    expect column(bo.get("/me/options?{ready_in(945)}"), "district")[..2] == ["solna", "kista"]
    expect column(bo.get("/me/options?{ready_in(946)}"), "district")[..2] == ["kista", "solna"]
    for query in [ready_in(0), "ready_on="] {
      expect bo.get("/me/options?{query}").body == bo.get("/me/options").body
    }
  })
}

test "another district saves only the days after ready_on" with scenarios {
  with_server(() => {
    post_all(landlord("ann"), three_runs_and_alby())
    bo = applicant_with("bo", tenant)
    soon = bo.get("/me/options?district=Farsta&{ready_in(700)}")
    expect column(soon, "district", "elsewhere") == ["solna", "kista"]
    expect column(soon, "days_saved", "elsewhere") == ["1621", "1375"]

    late = bo.get("/me/options?district=Farsta&{ready_in(2_320)}")
    expect range_column(late) == [some((2_320, 2_321))]
    expect column(late, "district", "elsewhere") == ["kista", "solna"]
    expect column(late, "days_saved", "elsewhere") == ["1", "1"]
    expect bo.get("/me/options?district=Farsta&{ready_in(2_321)}").json_at("elsewhere") == "[]"
  })
}

test "someone who is ahead waits until ready_on, and that queue still comes first" with scenarios {
  with_server(() => {
    post_all(landlord("ann"), run("tumba", 2_900) + run("kista", 3_400))
    bo = applicant_with("bo", tenant)
    tumba = bo.get("/me/forecast?district=Tumba&{ready_in(400)}")
    expect tumba.text_at("standing") == "ahead" and tumba.int_at("days_behind") == -10
    expect range_in(tumba) == (400, 400)

    reply = bo.get("/me/options?{ready_in(1_000)}")
    expect column(reply, "district") == ["tumba", "kista"]
    expect range_column(reply) == [some((1_000, 1_000)), some((1_000, 1_000))]
  })
}

test "a queue that closes before ready_on gives no chance, and saves no days" with scenarios {
  with_server(() => {
    post_all(landlord("ann"), up_to_age(25, run("kista", 2_900)) + run("farsta", 4_000))
    bo = applicant_with("bo", samples.student)
    in_time = bo.get("/me/options?district=Farsta&{ready_in(999)}")
    expect range_column(in_time, "elsewhere") == [some((999, 999))]

    too_old = "{ready_in(1_000)}&by={days_ago(-3_000)}"
    expect bo.get("/me/options?district=Farsta&{too_old}").json_at("elsewhere") == "[]"
    kista = bo.get("/me/options?district=Kista&{too_old}")
    expect range_column(kista) == [none] and column(kista, "chance") == ["unknown"]
    expect column(kista, "open_until") == ["{days_ago(-999)}"]
    expect column(kista, "district", "elsewhere") == ["farsta"]
  })
}

test "a building that's let in a day doesn't decide a forecast, but is still counted"
    with scenarios {
  with_server(() => {
    (cy, bo) = (landlord("cy"), applicant_with("bo", tenant))
    post_all(landlord("ann"), run("farsta", 3_400))
    post_all(cy, building(40, 30, 1_000))
    forecast = bo.get("/me/forecast")
    expect forecast.text_at("standing") == "catching_up" and range_in(forecast) == (596, 950)
    expect forecast.int_at("days_behind") == 495
    expect forecast.int_at("rentals") == 150 and forecast.int_at("rentals_outgrown") == 0

    pace = bo.get("/pace")
    expect pace.json_at("days_per_year") == `{"slowest":158,"typical":182,"fastest":209}`
    expect pace.int_at("years.2.rentals") == 77 and bo.get("/waits").int_at("rentals") == 150
    expect bo.get("/me/options").json_at("options.0.last_year")
      == `{"rentals":77,"could_have_won":40}`

    replace_all(cy, building(40, 30, 6_000))
    expect bo.get("/me/forecast").body == forecast.body
  })
}

// Returns a forecast's standing, and how many rentals it keeps and leaves out as outgrown.
fn basis_of(reply: Reply) -> (Text, Int, Int) {
  (reply.text_at("standing"), reply.int_at("rentals"), reply.int_at("rentals_outgrown"))
}

test "neither ready_on nor joining earlier takes away the range of unrestricted homes"
    with scenarios {
  with_server(() => {
    turns_23_in_51_days = Applicant { joined_on: days_ago(1_000), born_on: day("2004-04-21") }
    (cy, bo) = (landlord("cy"), applicant_with("bo", turns_23_in_51_days))
    post_all(cy, up_to_age(23, run("farsta", 1_200)))
    post_all(
      landlord("ann"),
      up_to_age(22, run("farsta", 1_200))
        + up_to_age(30, stuck_run("farsta", 1_600))
        + run("farsta", 1_400),
    )

    for (days, range) in [
      (0, (612, 946)),
      (417, (612, 946)),
      (612, (612, 946)),
      (2_000, (2_000, 2_000)),
    ] {
      reply = bo.get("/me/forecast?{ready_in(days)}")
      expect basis_of(reply) == ("catching_up", 110, 330) and range_in(reply) == range
    }

    for i in 0..110 { expect cy.delete("/rentals/{i}").status() == 204 }
    _ = save_details(bo, Applicant { ..turns_23_in_51_days, joined_on: days_ago(1_100) })
    earlier = bo.get("/me/forecast")
    expect basis_of(earlier) == ("catching_up", 110, 220) and range_in(earlier) == (434, 717)
  })
}

const turns_26_in_417_days = Applicant { joined_on: days_ago(3_000), born_on: day("2002-04-21") }

test "youth homes that stand still don't hide the range of the others" with scenarios {
  with_server(() => {
    stuck = up_to_age(25, stuck_run("farsta", 3_600))
    post_all(landlord("ann"), stuck + stuck + run("farsta", 3_400))
    bo = applicant_with("bo", turns_26_in_417_days)
    for (days, range) in [(0, (612, 946)), (700, (700, 946))] {
      reply = bo.get("/me/forecast?{ready_in(days)}")
      expect basis_of(reply) == ("catching_up", 110, 220) and range_in(reply) == range
    }

    expect basis_of(bo.get("/me/forecast?kind=youth")) == ("not_catching_up", 220, 0)
  })
}

test "homes that close before ready_on give no standing, and hide no other district"
    with scenarios {
  with_server(() => {
    stuck = up_to_age(25, stuck_run("tumba", 2_500))
    post_all(landlord("ann"), stuck + stuck + run("kista", 3_400))
    bo = applicant_with("bo", turns_26_in_417_days)
    in_time = bo.get("/me/forecast?{ready_in(416)}")
    expect in_time.text_at("standing") == "ahead" and in_time.json_at("remaining") == "null"
    expect bo.get("/me/options?district=Tumba&{ready_in(416)}").json_at("elsewhere") == "[]"

    too_old = bo.get("/me/forecast?{ready_in(417)}")
    expect basis_of(too_old) == ("catching_up", 110, 220) and range_in(too_old) == (612, 946)
    tumba = bo.get("/me/options?district=Tumba&{ready_in(417)}")
    expect column(tumba, "forecast.standing") == ["unknown"]
    expect column(tumba, "forecast.trend") == ["too_few_rentals"]
    expect column(tumba, "forecast.rentals") == ["0"]
    expect column(tumba, "forecast.rentals_outgrown") == ["220"]
    expect column(tumba, "district", "elsewhere") == ["kista"]
    expect column(tumba, "days_saved", "elsewhere") == ["null"]
  })
}

// Four queues that moved at half pace until 150 days ago, or 130 for the one that has gone back.
fn four_endings() -> List<Rental> {
  located("steady", samples.history(ago => 3_100 + (ago - 150) / 2))
    + located("slow", samples.history(ago => 3_100 + (ago - 150) / if ago < 150 { 10 } else { 2 }))
    + located("stopped", samples.history(ago => 3_100 + max(ago - 150, 0) / 2))
    + located("back", samples.history(ago => 3_100 + max((ago - 130) / 2, (130 - ago) / 10)))
}

test "a queue that has stopped isn't recommended over one that still moves" with scenarios {
  with_server(() => {
    post_all(landlord("ann"), four_endings())
    bo = applicant_with("bo", tenant)
    reply = bo.get("/me/options?by={days_ago(-365)}")
    expect column(reply, "district") == ["steady", "slow", "stopped", "back"]
    expect range_column(reply) == [some((0, 86)), some((0, 1_947)), none, none]
    expect column(reply, "chance") == ["likely", "possible", "unknown", "unknown"]
    expect column(reply, "forecast.trend")[2..] == ["may_have_stopped", "may_have_stopped"]
    expect column(reply, "forecast.standing")[2..] == ["unknown", "unknown"]

    slow = bo.get("/me/options?district=slow")
    expect column(slow, "district", "elsewhere") == ["steady"]
    expect column(slow, "days_saved", "elsewhere") == ["1861"]

    stopped = anonymous().get("/pace?district=stopped")
    expect stopped.text_at("trend") == "may_have_stopped"
    expect stopped.json_at("days_per_year") == "null"

    cy = applicant_with("cy", Applicant { ..tenant, joined_on: days_ago(4_000) })
    ahead = cy.get("/me/forecast?district=stopped")
    expect ahead.text_at("standing") == "ahead" and ahead.json_at("remaining") == "null"
  })
}

type DaysAway = Int where 0 <= it <= 4_000

type Pick = Int where 0 <= it <= 7

data MadeUpQueue { is_elsewhere: Bool, restrictions: Pick, lead: Pick, scatter: Pick }

// Returns a home for every fifth week of the last three years, and one that's older.
fn MadeUpQueue.homes(self, elsewhere: District) -> List<Rental> {
  restrictions = [
    Restrictions {},
    Restrictions { students_only: true },
    Restrictions { students_only: true, max_age: 25 },
    Restrictions { max_age: 22 },
    Restrictions { max_age: 25 },
    Restrictions { max_age: 30 },
    Restrictions { min_age: 23 },
    Restrictions { min_age: 55 },
  ][@restrictions]

  List.filled_by(33, i => {
    joined = days_ago(2_600 + 250 * @lead + 20 * i + i % 3 * 30 * @scatter)
    Rental {
      ..samples.rental(joined, days_ago(35 * i)),
      district: if @is_elsewhere { elsewhere } else { "farsta" },
      rent: 8_000 + i % 9,
      restrictions,
    }
  })
}

test "the rows cover each home once, and each has the reply of /me/forecast" (
  queues: [MadeUpQueue; 4],
  made_up: MadeUpName,
  days: DaysAway,
) with scenarios {
  with_server(() => {
    elsewhere = District.read(made_up) else "kista"
    post_all(landlord("ann"), queues[..2].flat_map(queue => queue.homes(elsewhere)))
    post_all(landlord("cy"), queues[2..].flat_map(queue => queue.homes(elsewhere)))
    bo = applicant_with("bo", samples.student)
    for (wishes, ready) in [("", ""), ("max_rent=8007", ""), ("", ready_in(days))] {
      query = "{wishes}&{ready}"
      reply = bo.get("/me/options?{query}")
      var homes = 0
      for i in 0..reply.int_at("queues") {
        (district, kind) =
          (reply.text_at("options.{i}.district"), reply.text_at("options.{i}.kind"))
        alone = bo.get("/me/forecast?district={district.percent_encode()}&kind={kind}&{query}")
        expect reply.json_at("options.{i}.forecast") == alone.body
        homes += alone.int_at("rentals") + alone.int_at("rentals_outgrown")
      }

      expect homes == bo.get("/waits?{wishes}").int_at("rentals")
    }
  })
}

test "options take a member with details, and an approved landlord's rentals" with scenarios {
  with_server(() => {
    expect anonymous().get("/me/options").status() == 401
    expect sign_up("cy").get("/me/options").status() == 404

    (bo, no_options) =
      (applicant_with("bo", samples.student), `{"queues":0,"options":[],"elsewhere":[]}`)
    expect bo.get("/me/options").body == no_options
    post_all(landlord("ann"), [ten_years])
    expect log_in("boss").delete("/landlords/ann").status() == 204
    expect bo.get("/me/options").body == no_options
  })
}

fn as_json(restrictions: Restrictions) -> Text {
  json.parse(json.encode(Rental { ..ten_years, restrictions })).at("restrictions").json()
}

fn replace_in_each(replies: Map<Text, Text>, old_text: Str, new_text: Str) -> Map<Text, Text> {
  Map.of_pairs(replies.map((path, reply) => (path, reply.replace(old_text, new_text))))
}

fn with_one_restricted(replies: Map<Text, Text>) -> Map<Text, Text> {
  replace_in_each(replies, `"rentals_restricted":0`, `"rentals_restricted":1`)
}

test "no route counts a restricted home, except for someone who qualifies" with scenarios {
  with_server(() => {
    details = Applicant { ..samples.applicant(days_ago(3_000)), income: 20_000, household: 3 }
    (cy, bo, newcomer) = (landlord("cy"), applicant_with("bo", details), sign_up("di"))
    post_all(landlord("ann"), samples.half_pace())
    (without, for_guests) = (search_all(bo), search_all(anonymous()))
    post_all(cy, homes_for_every_search())
    unrestricted = search_all(bo)
    expect all_differ(unrestricted, without)

    for (restrictions, qualified) in [
      (Restrictions { min_age: 47 }, Applicant { ..details, born_on: day("1979-06-15") }),
      (Restrictions { max_age: 45 }, Applicant { ..details, born_on: day("2000-06-15") }),
      (Restrictions { students_only: true }, Applicant { ..details, is_student: true }),
      (Restrictions { min_income: 20_001 }, Applicant { ..details, income: 20_001 }),
      (Restrictions { max_income: 19_999 }, Applicant { ..details, income: 19_999 }),
      (Restrictions { min_household: 4 }, Applicant { ..details, household: 4 }),
      (Restrictions { max_household: 2 }, Applicant { ..details, household: 2 }),
    ] {
      replace_all(cy, homes_for_every_search(restrictions))
      expect save_details(bo, details).status() == 204
      expect search_all(bo) == with_one_restricted(without)

      // Without details, only /waits and /pace answer.
      for stranger in [anonymous(), newcomer] {
        (seen, expected) = (search_all(stranger), with_one_restricted(for_guests))
        for path in ["/waits", "/pace"] { expect seen[path] == expected[path] }
      }

      // The only differences from an ordinary home are that /me/homes shows its restrictions, and
      // that a student home has its own row in /me/options.
      expect save_details(bo, qualified).status() == 204
      replies = replace_in_each(search_all(bo), as_json(restrictions), as_json(Restrictions {}))
      for path, reply in replies {
        if restrictions.students_only and path == "/me/options" {
          expect column(bo.get("/me/options?max_rent=8000"), "forecast.rentals") == ["110", "1"]
        } else {
          expect reply == unrestricted[path]
        }
      }
    }
  })
}

test "each route takes an applicant's age on the day that matters to it" with scenarios {
  with_server(() => {
    (cy, bo) = (landlord("cy"), applicant_with("bo", samples.applicant(days_ago(3_000))))
    post_all(landlord("ann"), samples.half_pace())

    // Bo was 45 when the home was rented, is 46 today, and will be 52 or 53 when his range ends.
    last_year = samples.rental(days_ago(1_000), days_ago(300))
    for (restrictions, back_then, now, until_the_end) in [
      (Restrictions { max_age: 45 }, 1, 0, 0),
      (Restrictions { min_age: 46 }, 0, 1, 1),
      (Restrictions { max_age: 51 }, 1, 1, 0),
      (Restrictions { max_age: 53 }, 1, 1, 1),
      (Restrictions { min_age: 47 }, 0, 0, 0),
    ] {
      _ = post_rental(cy, "a", Rental { ..last_year, restrictions })
      (homes, forecast) = (bo.get("/me/homes"), bo.get("/me/forecast"))
      expect homes.int_at("could_have_won") == back_then
      expect homes.int_at("out_of") == 110 + back_then
      expect bo.get("/waits").int_at("rentals") == 110 + now
      expect bo.get("/pace").int_at("years.2.rentals") == 37 + now
      expect forecast.int_at("rentals") == 110 + until_the_end
      expect forecast.int_at("rentals_outgrown") == now - until_the_end
      expect bo.get("/me/compromise").int_at("homes") == back_then * now
    }
  })
}

test "homes that they'll outgrow don't take with them the ones that they won't" with scenarios {
  with_server(() => {
    bo = applicant_with("bo", Applicant { joined_on: days_ago(700), born_on: day("2003-03-01") })
    up_to_30 = samples.history(ago => 2_000 + ago)
    post_all(landlord("ann"), up_to_age(30, up_to_30))

    // Bo is 24, and will be 28 at most.
    alone = bo.get("/me/forecast")
    expect alone.text_at("remaining.latest") == "2031-04-26"

    post_all(landlord("cy"), up_to_age(25, run("farsta", 2_600)))
    both = bo.get("/me/forecast")
    expect both.json_at("remaining") == alone.json_at("remaining")
    expect both.int_at("rentals") == 110 and both.int_at("rentals_outgrown") == 110
  })
}

test "restricted homes give no date to someone who doesn't qualify" with scenarios {
  with_server(() => {
    restrictions = Restrictions { students_only: true }
    post_all(landlord("ann"), restricted(restrictions, samples.half_pace()))
    details = samples.applicant(days_ago(3_000))
    bo = applicant_with("bo", details)
    cy = applicant_with("cy", Applicant { ..details, is_student: true })
    expect bo.get("/pace").text_at("trend") == "too_few_rentals"
    expect bo.get("/me/forecast").json_at("remaining") == "null"
    expect cy.get("/pace").text_at("trend") == "advancing"
    expect cy.get("/me/forecast").int_at("remaining.at_most.days") == 2_321
  })
}

test "each earlier joining date adds the homes that it should, and loses none" with scenarios {
  with_server(() => {
    // Each row has a home, and whether it's one for /me/homes and for /me/compromise. Bo turned 46
    // less than a year ago.
    home = samples.rental(days_ago(365), days_ago(365))
    rows = [
      (home, true, true),
      (Rental { ..home, restrictions: Restrictions { max_age: 45 } }, true, false),
      (Rental { ..home, restrictions: Restrictions { min_age: 46 } }, false, false),
      (Rental { ..home, restrictions: Restrictions { min_income: 20_000 } }, true, true),
      (Rental { ..home, restrictions: Restrictions { students_only: true } }, false, false),
      (Rental { ..home, rent: 8_001 }, false, false),
      (
        Rental { ..home, rented_on: days_ago(1_094), winner_joined_on: days_ago(1_094) },
        true,
        true,
      ),
      (
        Rental { ..home, rented_on: days_ago(1_095), winner_joined_on: days_ago(1_095) },
        true,
        false,
      ),
    ]

    // There's one of each for a winner who joined this many days ago, and two of them tie.
    winners = [2_000, 3_000, 2_000, 4_000]
    post_all(
      landlord("ann"),
      winners.flat_map(ago => {
        rows.map(row => Rental { ..row.0, winner_joined_on: days_ago(ago) })
      }),
    )

    bo = sign_up("bo")
    for days_in_line in [0, 2_000, 2_001, 3_000, 3_001, 4_000, 4_001, 17_000] {
      details = Applicant { ..samples.applicant(days_ago(days_in_line)), income: 20_000 }
      expect save_details(bo, details).status() == 204
      beaten = winners.count(ago => ago < days_in_line)
      homes = bo.get("/me/homes?max_rent=8000")
      expect homes.int_at("could_have_won") == beaten * rows.count(row => row.1)
      expect homes.int_at("homes.size") == homes.int_at("could_have_won")
      expect bo.get("/me/compromise?max_rent=8000").int_at("homes")
        == beaten * rows.count(row => row.2)
    }
  })
}

test "an address may search 600 times a minute" with scenarios {
  with_server(() => {
    for _ in 0..600 { expect anonymous().get("/waits").status() == 200 }
    expect anonymous().get("/pace").status() == 429
  })
}
