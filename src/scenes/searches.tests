// The figures of /waits and /pace, and what every search has in common.
import server/scenarios { anonymous, wait }
import ../applicant { Applicant }
import ../district { District }
import ../main { with_server }
import ../rental { Rental, Restrictions, Rooms }
import ../samples { day, days_ago, one_of_each_limit, ten_years }
import ./helpers { applicant_with, landlord, post_all, post_rental }

test "anyone can see the waits for a combination of wishes" with scenarios {
  with_server(() => {
    (ann, guest) = (landlord("ann"), anonymous())
    expect guest.get("/waits").json_at("waits") == "null"
    for i, home in [
      samples.rental(days_ago(1_000), days_ago(0)),
      samples.rental(days_ago(3_094), days_ago(1_094)),
      samples.rental(days_ago(9_095), days_ago(1_095)),
      Rental { ..ten_years, district: "Södermalm", rooms: 1.5, rent: 9_000 },
    ] {
      expect post_rental(ann, "{i}", home).status() == 201
    }

    all = guest.get("/waits")
    expect all.int_at("rentals") == 3 and all.json_at("waits.median") == `{"days":2000,"years":5.5}`
    expect all.text_at("by_district.1.district") == "södermalm"
    expect all.int_at("by_district.0.rentals") == 2
      and all.int_at("by_rooms.0.median.days") == 3_652
    expect guest.get("/waits?from=2000-01-01").int_at("waits.longest.days") == 8_000
    expect guest.get("/waits?to=2027-02-28&max_rent=8000").int_at("rentals") == 2
    expect guest.get("/waits?district=S%C3%96DERMALM&district=Kista").int_at("rentals") == 1
    expect guest.get("/waits?min_rooms=1.5&max_rooms=1.5&min_area=50").int_at("rentals") == 1
    for query in ["min_rooms=3&max_rooms=2", "from=2027-03-02", "max_rent=cheap"] {
      expect guest.get("/waits?{query}").status() == 400
    }
  })
}

test "anyone can see how quickly the winning date moves" with scenarios {
  with_server(() => {
    post_all(landlord("ann"), samples.half_pace())
    reply = anonymous().get("/pace")
    expect reply.text_at("trend") == "advancing" and reply.int_at("days_per_year.typical") == 182
    expect reply.int_at("years.size") == 3 and reply.text_at("years.2.from") == "2026-03-02"
    expect reply.int_at("years.2.rentals") == 37
    expect reply.text_at("years.2.winning_date") == "{days_ago(4_090)}"

    elsewhere = anonymous().get("/pace?district=Kista")
    expect elsewhere.body
      == `{"trend":"too_few_rentals","days_per_year":null,"years":[],"rentals_restricted":0}`
  })
}

test "the figures for each year, district and size are their own rentals'" with scenarios {
  with_server(() => {
    (ann, guest) = (landlord("ann"), anonymous())
    post_all(ann, samples.half_pace())

    // It moves 240, 275 and 310 days in 550. The oldest year's median winner joined 4,455 days ago,
    // and got a home 910 days ago.
    reply = guest.get("/pace")
    expect reply.json_at("days_per_year") == `{"slowest":159,"typical":182,"fastest":205}`
    expect reply.text_at("years.0.from") == "{days_ago(1_094)}"
    expect reply.text_at("years.0.to") == "{days_ago(730)}"
    expect reply.text_at("years.0.winning_date") == "{days_ago(4_455)}"
    expect reply.int_at("years.0.median_wait.days") == 3_545

    homes: List<(District, Rooms, Int)> = [
      ("kista", 3, 100),
      ("kista", 1, 400),
      ("kista", 1, 900),
      ("solna", 3, 200),
      ("solna", 3, 300),
    ]
    post_all(
      landlord("cy"),
      homes.map(((district, rooms, waited)) => {
        Rental { ..samples.rental(days_ago(waited), days_ago(0)), district, rooms }
      }),
    )

    waits = guest.get("/waits?district=kista&district=solna")
    for (row, key, value, rentals, median) in [
      ("by_district.0", "district", `"solna"`, 2, 200),
      ("by_district.1", "district", `"kista"`, 3, 400),
      ("by_rooms.0", "rooms", "1.0", 2, 400),
      ("by_rooms.1", "rooms", "3.0", 3, 200),
    ] {
      expect waits.json_at("{row}.{key}") == value and waits.int_at("{row}.rentals") == rentals
      expect waits.int_at("{row}.median.days") == median
    }
  })
}

test "every search keeps to the wished kinds" with scenarios {
  with_server(() => {
    post_all(landlord("ann"), one_of_each_limit())
    bo = applicant_with("bo", samples.student)
    for (query, count) in [
      ("", 4),
      ("kind=youth", 1),
      ("kind=ordinary", 2),
      ("kind=youth&kind=student", 2),
    ] {
      expect bo.get("/waits?{query}").int_at("rentals") == count
      expect bo.get("/pace?{query}").int_at("years.0.rentals") == count
      expect bo.get("/me/homes?{query}").int_at("could_have_won") == count
      expect bo.get("/me/forecast?{query}").int_at("rentals") == count
      expect bo.get("/me/compromise?{query}").int_at("homes") == count
    }

    expect bo.get("/waits?kind=senior").int_at("rentals") == 0
    expect anonymous().get("/waits?kind=student").int_at("rentals") == 0
  })
}

test "every route's day turns at midnight in Stockholm" with scenarios {
  with_server(() => {
    // Bo turns 47 tomorrow, when the other home will be three years old.
    bo = applicant_with("bo", Applicant { joined_on: days_ago(5_000), born_on: day("1980-03-02") })
    post_all(landlord("ann"), [
      Rental { ..ten_years, restrictions: Restrictions { max_age: 46 } },
      samples.rental(days_ago(4_000), days_ago(1_094)),
    ])

    // It's 23:59 there, and then 00:01, which is still 1 March in UTC.
    for (later, current, waited) in [(13h + 59m, 2, 5_000), (2m, 0, 5_001)] {
      wait(later)
      expect bo.get("/waits").int_at("rentals") == current
      expect bo.get("/pace").int_at("years.size") == if current == 2 { 2 } else { 1 }
      expect bo.get("/me/forecast").int_at("rentals") == current
      expect bo.get("/me/forecast").int_at("waited.days") == waited
      expect bo.get("/me/options").int_at("queues") == current / 2
      expect bo.get("/me/options?by=2027-03-01").status() == if current == 2 { 200 } else { 400 }
      expect bo.get("/me/forecast?ready_on=2027-03-01").status()
        == if current == 2 { 200 } else { 400 }
      expect bo.get("/me/compromise").int_at("homes") == current
    }
  })
}

test "an address may search 600 times a minute" with scenarios {
  with_server(() => {
    for _ in 0..600 { expect anonymous().get("/waits").status() == 200 }
    expect anonymous().get("/pace").status() == 429
  })
}
