// A restricted home counts only for someone who qualifies, and others are told how many there were.
import json
import server/scenarios { anonymous }
import ../applicant { Applicant }
import ../main { with_server }
import ../rental { Rental, Restrictions }
import ../samples { building, day, days_ago, restricted, run, ten_years, tenant, up_to_age }
import ./helpers {
  all_differ, applicant_with, column, homes_for_every_search, landlord, log_in, post_all,
  post_rental, replace_all, save_details, search_all, sign_up,
}

test "a restricted home is in the waits only of someone who qualifies" with scenarios {
  with_server(() => {
    (ann, bo) = (landlord("ann"), sign_up("bo"))
    _ = post_rental(ann, "a", ten_years)
    _ = post_rental(ann, "b", Rental {
      ..ten_years,
      restrictions: Restrictions { students_only: true },
    })

    for client in [anonymous(), bo] { expect client.get("/waits").int_at("rentals") == 1 }

    details = samples.applicant(days_ago(100))
    _ = save_details(bo, details)
    expect bo.get("/waits").int_at("rentals") == 1
    _ = save_details(bo, Applicant { ..details, is_student: true })
    expect bo.get("/waits").int_at("rentals") == 2
  })
}

test "restricted homes give no date to someone who doesn't qualify" with scenarios {
  with_server(() => {
    restrictions = Restrictions { students_only: true }
    post_all(landlord("ann"), restricted(restrictions, samples.half_pace()))
    details = samples.applicant(days_ago(3_000))
    bo = applicant_with("bo", details)
    cy = applicant_with("cy", Applicant { ..details, is_student: true })
    expect bo.get("/pace").text_at("trend") == "too_few_rentals"
    expect bo.get("/me/forecast").json_at("remaining") == "null"
    expect cy.get("/pace").text_at("trend") == "advancing"
    expect cy.get("/me/forecast").int_at("remaining.at_most.days") == 2_321
  })
}

fn as_json(restrictions: Restrictions) -> Text {
  json.parse(json.encode(Rental { ..ten_years, restrictions })).at("restrictions").json()
}

fn replace_in_each(replies: Map<Text, Text>, old_text: Str, new_text: Str) -> Map<Text, Text> {
  Map.of_pairs(replies.map((path, reply) => (path, reply.replace(old_text, new_text))))
}

fn with_one_restricted(replies: Map<Text, Text>) -> Map<Text, Text> {
  replace_in_each(replies, `"rentals_restricted":0`, `"rentals_restricted":1`)
}

test "no route counts a restricted home, except for someone who qualifies" with scenarios {
  with_server(() => {
    details = Applicant { ..samples.applicant(days_ago(3_000)), income: 20_000, household: 3 }
    (cy, bo, newcomer) = (landlord("cy"), applicant_with("bo", details), sign_up("di"))
    post_all(landlord("ann"), samples.half_pace())
    (without, for_guests) = (search_all(bo), search_all(anonymous()))
    post_all(cy, homes_for_every_search())
    unrestricted = search_all(bo)
    expect all_differ(unrestricted, without)

    for (restrictions, qualified) in [
      (Restrictions { min_age: 47 }, Applicant { ..details, born_on: day("1979-06-15") }),
      (Restrictions { max_age: 45 }, Applicant { ..details, born_on: day("2000-06-15") }),
      (Restrictions { students_only: true }, Applicant { ..details, is_student: true }),
      (Restrictions { min_income: 20_001 }, Applicant { ..details, income: 20_001 }),
      (Restrictions { max_income: 19_999 }, Applicant { ..details, income: 19_999 }),
      (Restrictions { min_household: 4 }, Applicant { ..details, household: 4 }),
      (Restrictions { max_household: 2 }, Applicant { ..details, household: 2 }),
    ] {
      replace_all(cy, homes_for_every_search(restrictions))
      expect save_details(bo, details).status() == 204
      expect search_all(bo) == with_one_restricted(without)

      // Without details, only /waits and /pace answer.
      for stranger in [anonymous(), newcomer] {
        (seen, expected) = (search_all(stranger), with_one_restricted(for_guests))
        for path in ["/waits", "/pace"] { expect seen[path] == expected[path] }
      }

      // The only differences from an ordinary home are that /me/homes shows its restrictions, and
      // that a student home has its own row in /me/options.
      expect save_details(bo, qualified).status() == 204
      replies = replace_in_each(search_all(bo), as_json(restrictions), as_json(Restrictions {}))
      for path, reply in replies {
        if restrictions.students_only and path == "/me/options" {
          expect column(bo.get("/me/options?max_rent=8000"), "forecast.rentals") == ["110", "1"]
        } else {
          expect reply == unrestricted[path]
        }
      }
    }
  })
}

test "each route takes an applicant's age on the day that matters to it" with scenarios {
  with_server(() => {
    (cy, bo) = (landlord("cy"), applicant_with("bo", samples.applicant(days_ago(3_000))))
    post_all(landlord("ann"), samples.half_pace())

    // Bo was 45 when the home was rented, is 46 today, and will be 52 or 53 when his range ends.
    last_year = samples.rental(days_ago(1_000), days_ago(300))
    for (restrictions, back_then, now, until_the_end) in [
      (Restrictions { max_age: 45 }, 1, 0, 0),
      (Restrictions { min_age: 46 }, 0, 1, 1),
      (Restrictions { max_age: 51 }, 1, 1, 0),
      (Restrictions { max_age: 53 }, 1, 1, 1),
      (Restrictions { min_age: 47 }, 0, 0, 0),
    ] {
      _ = post_rental(cy, "a", Rental { ..last_year, restrictions })
      (homes, forecast) = (bo.get("/me/homes"), bo.get("/me/forecast"))
      expect homes.int_at("could_have_won") == back_then
      expect homes.int_at("out_of") == 110 + back_then
      expect bo.get("/waits").int_at("rentals") == 110 + now
      expect bo.get("/pace").int_at("years.2.rentals") == 37 + now
      expect forecast.int_at("rentals") == 110 + until_the_end
      expect forecast.int_at("rentals_outgrown") == now - until_the_end
      expect bo.get("/me/compromise").int_at("homes") == back_then * now
    }
  })
}

test "a caller is told how many homes are hidden from them" with scenarios {
  with_server(() => {
    adults = restricted(Restrictions { min_age: 18 }, run("farsta", 5_000))
    post_all(landlord("ann"), adults + building(1, 5, 100))
    bo = applicant_with("bo", tenant)
    for (client, shown, hidden) in [(anonymous(), 1, 110), (bo, 111, 0)] {
      waits = client.get("/waits")
      expect waits.int_at("rentals") == shown and waits.int_at("rentals_restricted") == hidden
      expect client.get("/pace").int_at("rentals_restricted") == hidden
    }
  })
}

test "hidden homes are counted by the wishes and the period, and any maximum hides one"
    with scenarios {
  with_server(() => {
    for_students = building(1, 5, 2_000) + building(1, 1_095, 2_000)
    post_all(
      landlord("ann"),
      restricted(Restrictions { students_only: true }, for_students)
        + up_to_age(150, building(1, 5, 2_000)),
    )

    guest = anonymous()
    expect guest.get("/waits").int_at("rentals") == 0
    for (query, hidden) in [("", 2), ("kind=student", 1), ("kind=ordinary", 1), ("kind=youth", 0)] {
      for path in ["/waits", "/pace"] {
        expect guest.get("{path}?{query}").int_at("rentals_restricted") == hidden
      }
    }

    expect guest.get("/waits?from={days_ago(1_095)}").int_at("rentals_restricted") == 3
    waits = applicant_with("bo", tenant).get("/waits")
    expect waits.int_at("rentals") == 1 and waits.int_at("rentals_restricted") == 1
  })
}

type LetAgo = Int where 1_090 <= it <= 1_100

data LimitedHome { restrictions: Restrictions, let_ago: LetAgo, is_wished: Bool }

test "each home that meets the wishes in the period is counted, or else reported as restricted" (
  made_up: [LimitedHome; 6],
) with scenarios {
  with_server(() => {
    homes = made_up.map(it => {
      Rental {
        ..samples.rental(days_ago(2_000), days_ago(it.let_ago)),
        restrictions: it.restrictions,
        rent: if it.is_wished { 8_000 } else { 8_001 },
      }
    })

    post_all(landlord("ann"), homes)
    post_all(landlord("cy"), homes)
    expect log_in("boss").delete("/landlords/cy").status() == 204

    current = made_up.count(it => it.is_wished and it.let_ago < 1_095)
    chosen = made_up.count(it => it.is_wished and 1_093 <= it.let_ago <= 1_097)
    member = applicant_with("bo", Applicant { ..tenant, income: 20_000, household: 2 })
    for client in [anonymous(), sign_up("di"), member] {
      waits = client.get("/waits?max_rent=8000")
      expect waits.int_at("rentals") + waits.int_at("rentals_restricted") == current
      expect client.get("/pace?max_rent=8000").int_at("rentals_restricted")
        == waits.int_at("rentals_restricted")

      period = client.get("/waits?max_rent=8000&from={days_ago(1_097)}&to={days_ago(1_093)}")
      expect period.int_at("rentals") + period.int_at("rentals_restricted") == chosen
    }
  })
}

test "the lowest minimums hide no home, and are still shown as they were posted" with scenarios {
  with_server(() => {
    (ann, bo) = (landlord("ann"), applicant_with("bo", tenant))
    lowest = Restrictions { min_age: 0, min_income: 0, min_household: 1 }
    post_all(ann, restricted(lowest, run("solna", 2_900)))
    for client in [anonymous(), bo] {
      waits = client.get("/waits?district=Solna")
      expect waits.int_at("rentals") == 110 and waits.int_at("rentals_restricted") == 0
    }

    expect ann.get("/rentals").json_at("rentals.0.restrictions") == as_json(lowest)
    expect bo.get("/me/homes").json_at("homes.0.restrictions") == as_json(lowest)
  })
}
