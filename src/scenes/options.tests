// The rows of /me/options, their order, and what `elsewhere` offers.
import server/scenarios { anonymous }
import ../applicant { Applicant }
import ../district { District }
import ../main { with_server }
import ../rental { Rental, Restrictions }
import ../samples {
  building, day, days_ago, located, one_of_each_limit, restricted, run, stuck_run, ten_years,
  tenant, up_to_age,
}
import ./helpers {
  MadeUpName, applicant_with, column, landlord, log_in, post_all, range_column, ready_in,
  replace_all, sign_up,
}

fn four_runs() -> List<Rental> {
  run("farsta", 4_000)
    + run("kista", 3_400)
    + restricted(Restrictions { students_only: true }, run("farsta", 3_200))
    + restricted(Restrictions { min_age: 55 }, run("solna", 2_000))
}

// The student is ahead in Tumba and Haninge, and has a range in Haninge, Bromma and Kista.
fn six_districts() -> List<Rental> {
  run("kista", 3_400)
    + run("bromma", 3_400)
    + run("haninge", 2_900)
    + stuck_run("tumba", 2_500)
    + stuck_run("solna", 3_100)
    + located("alby", building(1, 5, 100))
}

test "each district and kind gets the forecast that it would get alone" with scenarios {
  with_server(() => {
    post_all(landlord("ann"), four_runs())
    bo = applicant_with("bo", samples.student)
    reply = bo.get("/me/options")
    expect reply.int_at("queues") == 3
    expect column(reply, "district") == ["farsta", "kista", "farsta"]
    expect column(reply, "kind") == ["student", "ordinary", "ordinary"]
    expect range_column(reply) == [some((257, 487)), some((612, 946)), some((1_676, 2_321))]
    expect column(reply, "last_year.rentals") == ["37", "37", "37"]
    expect column(reply, "last_year.could_have_won") == ["0", "0", "0"]
    expect column(reply, "open_until") == ["null", "null", "null"]
    expect column(reply, "chance") == ["null", "null", "null"]
    expect reply.json_at("elsewhere") == "[]"
    expect reply.json_at("options.0.forecast")
      == bo.get("/me/forecast?district=Farsta&kind=student").body

    cy = applicant_with("cy", Applicant { ..samples.student, is_student: false })
    for ordinary in [bo.get("/me/options?kind=ordinary"), cy.get("/me/options")] {
      expect ordinary.int_at("queues") == 2
      expect ordinary.json_at("options")
        == "[{reply.json_at("options.1")},{reply.json_at("options.2")}]"
    }

    page = bo.get("/me/options?offset=1&limit=1")
    expect page.int_at("queues") == 3 and column(page, "district") == ["kista"]
    expect bo.get("/me/options?offset=9").json_at("options") == "[]"
  })
}

test "a chance goes by where the day falls in the range" with scenarios {
  with_server(() => {
    post_all(landlord("ann"), four_runs())
    bo = applicant_with("bo", samples.student)
    for (days, kista) in [
      (611, "unlikely"),
      (612, "possible"),
      (945, "possible"),
      (946, "likely"),
    ] {
      reply = bo.get("/me/options?by={days_ago(-days)}")
      expect column(reply, "chance") == ["likely", kista, "unlikely"]
    }

    for (by, chance) in [("2027-03-01", "unlikely"), ("9999-12-31", "likely"), ("", "null")] {
      expect column(bo.get("/me/options?by={by}"), "chance") == [chance, chance, chance]
    }
  })
}

test "queues where they're ahead come first, and then those with a range" with scenarios {
  with_server(() => {
    post_all(landlord("ann"), six_districts())
    reply = applicant_with("bo", samples.student).get("/me/options?by={days_ago(-1_000)}")
    expect column(reply, "district") == ["tumba", "haninge", "bromma", "kista", "solna", "alby"]
    expect column(reply, "forecast.standing")
      == ["ahead", "ahead", "catching_up", "catching_up", "not_catching_up", "unknown"]
    expect column(reply, "chance")
      == ["unknown", "likely", "likely", "likely", "unknown", "unknown"]
    expect range_column(reply)[..2] == [none, some((0, 0))]
    expect reply.text_at("options.5.forecast.trend") == "too_few_rentals"
    expect column(reply, "last_year.could_have_won") == ["37", "20", "0", "0", "0", "1"]
    expect reply.int_at("options.5.last_year.rentals") == 1
  })
}

test "a youth queue shows when it closes, and its last year even if they'll outgrow it"
    with scenarios {
  with_server(() => {
    post_all(landlord("ann"), up_to_age(25, run("farsta", 3_200) + run("kista", 4_000)))
    reply = applicant_with("bo", samples.student).get("/me/options?by={days_ago(-3_000)}")
    expect column(reply, "district") == ["farsta", "kista"]
    expect column(reply, "kind") == ["youth", "youth"]
    expect column(reply, "chance") == ["likely", "unknown"]
    expect range_column(reply) == [some((257, 487)), none]
    expect reply.int_at("options.1.forecast.rentals") == 0
    expect reply.int_at("options.1.forecast.rentals_outgrown") == 110
    expect reply.int_at("options.1.last_year.rentals") == 37
    expect column(reply, "open_until") == ["{days_ago(-999)}", "{days_ago(-999)}"]

    leaper = applicant_with("cy", Applicant { ..samples.student, born_on: day("2004-02-29") })
    expect column(leaper.get("/me/options"), "open_until") == ["2030-02-28", "2030-02-28"]
  })
}

test "one home with no age limit keeps a queue open" with scenarios {
  with_server(() => {
    post_all(landlord("ann"), one_of_each_limit())
    reply = applicant_with("bo", samples.student).get("/me/options")
    expect column(reply, "kind") == ["ordinary", "student", "youth"]
    expect column(reply, "open_until") == ["null", "2029-11-24", "2039-11-24"]
  })
}

test "other districts are shown with the days that they'd save" with scenarios {
  with_server(() => {
    post_all(landlord("ann"), four_runs())
    cy = applicant_with("cy", Applicant { ..samples.student, is_student: false })
    not_a_student = cy.get("/me/options?district=Farsta")
    expect not_a_student.int_at("queues") == 1
    expect column(not_a_student, "district", "elsewhere") == ["kista"]
    expect column(not_a_student, "days_saved", "elsewhere") == ["1375"]

    bo = applicant_with("bo", samples.student)
    farsta = bo.get("/me/options?district=Farsta")
    expect column(farsta, "kind") == ["student", "ordinary"]
    expect farsta.json_at("elsewhere") == "[]"

    kista = bo.get("/me/options?district=Kista&offset=1")
    expect kista.json_at("options") == "[]"
    expect column(kista, "district", "elsewhere") == ["farsta"]
    expect column(kista, "kind", "elsewhere") == ["student"]
    expect column(kista, "days_saved", "elsewhere") == ["459"]

    // Each is a whole row, with one more field.
    solna = bo.get("/me/options?district=Solna")
    expect solna.int_at("queues") == 0 and solna.int_at("elsewhere.size") == 3
    expect solna.json_at("elsewhere").replace(`,"days_saved":null`, "")
      == bo.get("/me/options").json_at("options")
    expect column(solna, "days_saved", "elsewhere") == ["null", "null", "null"]

    // The other wishes are kept.
    expect bo.get("/me/options?district=Kista&kind=ordinary").json_at("elsewhere") == "[]"
    expect bo.get("/me/options?district=Solna&max_rent=7999").json_at("elsewhere") == "[]"
  })
}

test "no other district is shown without a range, or to someone who is ahead" with scenarios {
  with_server(() => {
    post_all(landlord("ann"), six_districts())
    bo = applicant_with("bo", samples.student)
    solna = bo.get("/me/options?district=Solna&by={days_ago(-1_000)}")
    expect column(solna, "district", "elsewhere") == ["haninge", "bromma", "kista"]
    expect column(solna, "chance", "elsewhere") == ["likely", "likely", "likely"]
    for query in ["district=Tumba", "district=Tumba&district=Solna&offset=1"] {
      expect bo.get("/me/options?{query}").json_at("elsewhere") == "[]"
    }
  })
}

test "being ahead hides other districts only if that queue has let a home in under 182 days"
    with scenarios {
  with_server(() => {
    (ann, bo) = (landlord("ann"), applicant_with("bo", tenant))
    post_all(ann, located("tumba", building(10, 181, 2_500)) + run("kista", 3_400))
    lately = bo.get("/me/options?district=Tumba")
    expect column(lately, "forecast.standing") == ["ahead"]
    expect column(lately, "forecast.remaining") == ["null"]
    expect lately.json_at("elsewhere") == "[]"

    replace_all(ann, located("tumba", building(10, 182, 2_500)))
    quiet = bo.get("/me/options?district=Tumba")
    expect quiet.json_at("options") == lately.json_at("options")
    expect column(quiet, "district", "elsewhere") == ["kista"]
    expect range_column(quiet, "elsewhere") == [some((612, 946))]
    expect column(quiet, "days_saved", "elsewhere") == ["null"]
    expect not quiet.contains("has_let_lately")
    expect column(bo.get("/me/options"), "district") == ["tumba", "kista"]
  })
}

test "being ahead hides other districts even if the queue's only recent day was crowded"
    with scenarios {
  with_server(() => {
    post_all(landlord("ann"), run("kista", 3_400) + located("tumba", building(10, 200, 2_500)))
    bo = applicant_with("bo", tenant)
    quiet = bo.get("/me/options?district=Tumba")
    expect column(quiet, "district", "elsewhere") == ["kista"]

    post_all(landlord("cy"), located("tumba", building(11, 30, 6_000)))
    crowded = bo.get("/me/options?district=Tumba")
    expect column(crowded, "forecast.rentals") == ["21"] and crowded.json_at("elsewhere") == "[]"
    for reply in [quiet, crowded] {
      expect column(reply, "forecast.standing") == ["ahead"] and range_column(reply) == [none]
      expect column(reply, "forecast.days_behind") == ["-500"]
    }
  })
}

type DaysAway = Int where 0 <= it <= 4_000

type Pick = Int where 0 <= it <= 7

data MadeUpQueue { is_elsewhere: Bool, restrictions: Pick, lead: Pick, scatter: Pick }

// Returns a home for every fifth week of the last three years, and one that's older.
fn MadeUpQueue.homes(self, elsewhere: District) -> List<Rental> {
  restrictions = [
    Restrictions {},
    Restrictions { students_only: true },
    Restrictions { students_only: true, max_age: 25 },
    Restrictions { max_age: 22 },
    Restrictions { max_age: 25 },
    Restrictions { max_age: 30 },
    Restrictions { min_age: 23 },
    Restrictions { min_age: 55 },
  ][@restrictions]

  List.filled_by(33, i => {
    joined = days_ago(2_600 + 250 * @lead + 20 * i + i % 3 * 30 * @scatter)
    Rental {
      ..samples.rental(joined, days_ago(35 * i)),
      district: if @is_elsewhere { elsewhere } else { "farsta" },
      rent: 8_000 + i % 9,
      restrictions,
    }
  })
}

test "the rows cover each home once, and each has the reply of /me/forecast" (
  queues: [MadeUpQueue; 4],
  made_up: MadeUpName,
  days: DaysAway,
) with scenarios {
  with_server(() => {
    elsewhere = District.read(made_up) else "kista"
    post_all(landlord("ann"), queues[..2].flat_map(queue => queue.homes(elsewhere)))
    post_all(landlord("cy"), queues[2..].flat_map(queue => queue.homes(elsewhere)))
    bo = applicant_with("bo", samples.student)
    for (wishes, ready) in [("", ""), ("max_rent=8007", ""), ("", ready_in(days))] {
      query = "{wishes}&{ready}"
      reply = bo.get("/me/options?{query}")
      var homes = 0
      for i in 0..reply.int_at("queues") {
        (district, kind) =
          (reply.text_at("options.{i}.district"), reply.text_at("options.{i}.kind"))
        alone = bo.get("/me/forecast?district={district.percent_encode()}&kind={kind}&{query}")
        expect reply.json_at("options.{i}.forecast") == alone.body
        homes += alone.int_at("rentals") + alone.int_at("rentals_outgrown")
      }

      expect homes == bo.get("/waits?{wishes}").int_at("rentals")
    }
  })
}

test "options take a member with details, and an approved landlord's rentals" with scenarios {
  with_server(() => {
    expect anonymous().get("/me/options").status() == 401
    expect sign_up("cy").get("/me/options").status() == 404

    (bo, no_options) =
      (applicant_with("bo", samples.student), `{"queues":0,"options":[],"elsewhere":[]}`)
    expect bo.get("/me/options").body == no_options
    post_all(landlord("ann"), [ten_years])
    expect log_in("boss").delete("/landlords/ann").status() == 204
    expect bo.get("/me/options").body == no_options
  })
}
