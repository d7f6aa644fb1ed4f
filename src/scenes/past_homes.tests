// The homes that an applicant could have won, and the compromise that would open more of them.
import server/scenarios
import ../applicant { Applicant }
import ../main { with_server }
import ../rental { Rental, Restrictions }
import ../samples { days_ago, easy_rental, ten_years }
import ./helpers { applicant_with, landlord, post_all, post_rental, save_details, sign_up }

test "an applicant sees the homes that they could have won, latest first" with scenarios {
  with_server(() => {
    (ann, bo) = (landlord("ann"), sign_up("bo"))
    for i in 1..=3 {
      _ = post_rental(ann, "{i}", samples.rental(days_ago(1_000 * i), days_ago(9 - i)))
    }

    for_seniors = Rental { ..ten_years, restrictions: Restrictions { min_age: 55 } }
    _ = post_rental(ann, "seniors", for_seniors)
    expect bo.get("/me/homes").status() == 404

    for (days_in_line, wins) in [(0, 0), (1_000, 0), (1_001, 1), (3_000, 2), (5_000, 3)] {
      _ = save_details(bo, samples.applicant(days_ago(days_in_line)))
      homes = bo.get("/me/homes")
      expect homes.int_at("could_have_won") == wins and homes.int_at("homes.size") == wins
      expect homes.int_at("out_of") == 3
    }

    expect bo.get("/me/homes?limit=1").int_at("homes.0.wait_days") == 2_994
    expect bo.get("/me/homes?offset=2").int_at("homes.0.wait_days") == 992
    expect bo.get("/me/homes?offset=9").int_at("homes.size") == 0
    expect bo.get("/me/homes?max_rent=7999").int_at("could_have_won") == 0
  })
}

test "each earlier joining date adds the homes that it should, and loses none" with scenarios {
  with_server(() => {
    // Each row has a home, and whether it's one for /me/homes and for /me/compromise. Bo turned 46
    // less than a year ago.
    home = samples.rental(days_ago(365), days_ago(365))
    rows = [
      (home, true, true),
      (Rental { ..home, restrictions: Restrictions { max_age: 45 } }, true, false),
      (Rental { ..home, restrictions: Restrictions { min_age: 46 } }, false, false),
      (Rental { ..home, restrictions: Restrictions { min_income: 20_000 } }, true, true),
      (Rental { ..home, restrictions: Restrictions { students_only: true } }, false, false),
      (Rental { ..home, rent: 8_001 }, false, false),
      (
        Rental { ..home, rented_on: days_ago(1_094), winner_joined_on: days_ago(1_094) },
        true,
        true,
      ),
      (
        Rental { ..home, rented_on: days_ago(1_095), winner_joined_on: days_ago(1_095) },
        true,
        false,
      ),
    ]

    // There's one of each for a winner who joined this many days ago, and two of them tie.
    winners = [2_000, 3_000, 2_000, 4_000]
    post_all(
      landlord("ann"),
      winners.flat_map(ago => {
        rows.map(row => Rental { ..row.0, winner_joined_on: days_ago(ago) })
      }),
    )

    bo = sign_up("bo")
    for days_in_line in [0, 2_000, 2_001, 3_000, 3_001, 4_000, 4_001, 17_000] {
      details = Applicant { ..samples.applicant(days_ago(days_in_line)), income: 20_000 }
      expect save_details(bo, details).status() == 204
      beaten = winners.count(ago => ago < days_in_line)
      homes = bo.get("/me/homes?max_rent=8000")
      expect homes.int_at("could_have_won") == beaten * rows.count(row => row.1)
      expect homes.int_at("homes.size") == homes.int_at("could_have_won")
      expect bo.get("/me/compromise?max_rent=8000").int_at("homes")
        == beaten * rows.count(row => row.2)
    }
  })
}

test "a compromise leads only to recent homes that the applicant could have won" with scenarios {
  with_server(() => {
    last_year = samples.rental(days_ago(3_000), days_ago(365))
    post_all(landlord("ann"), [
      last_year,
      Rental { ..last_year, rent: 8_100, winner_joined_on: days_ago(6_000) },
      Rental { ..last_year, rent: 8_200, rented_on: days_ago(1_095) },
      Rental { ..last_year, rent: 8_300, restrictions: Restrictions { students_only: true } },
      Rental { ..last_year, rent: 8_400, restrictions: Restrictions { max_age: 45 } },
      Rental { ..last_year, rent: 8_500 },
      Rental { ..last_year, district: "kista" },
    ])

    bo = sign_up("bo")  // who has turned 46 since last year
    _ = save_details(bo, samples.applicant(days_ago(5_000)))
    reply = bo.get("/me/compromise?max_rent=8000&district=Farsta")
    expect reply.int_at("homes") == 1
    expect reply.json_at("smallest") == `{"change":{"max_rent":8500},"price":500,"more_homes":1}`
    expect reply.text_at("for_each_wish.1.change.district") == "kista"
    expect bo.get("/me/compromise?max_rent=8500&district=Farsta").int_at("homes") == 2
    expect bo.get("/me/compromise").json_at("smallest") == "null"
  })
}

test "a compromise draws only on homes of the wished kinds" with scenarios {
  with_server(() => {
    post_all(landlord("ann"), [
      easy_rental(Restrictions { students_only: true }, rent: 8_100),
      easy_rental(Restrictions {}, rent: 8_500),
    ])

    bo = applicant_with("bo", samples.student)
    for (kinds, rent) in [("", 8_100), ("&kind=ordinary", 8_500)] {
      reply = bo.get("/me/compromise?max_rent=8000{kinds}")
      expect reply.json_at("smallest.change") == "\{\"max_rent\":{rent}}"
      expect reply.json_at("for_each_wish") == "[{reply.json_at("smallest")}]"
    }

    for query in ["max_rent=8000&kind=youth", "kind=youth"] {
      expect bo.get("/me/compromise?{query}").body
        == `{"homes":0,"smallest":null,"for_each_wish":[]}`
    }
  })
}
