// What `ready_on` does to a forecast and to the options. age_limits.tests has more on youth homes.
import server/scenarios
import ../main { with_server }
import ../rental { Rental }
import ../samples { building, days_ago, located, run, tenant, up_to_age }
import ./helpers { applicant_with, column, landlord, post_all, range_column, range_in, ready_in }

fn three_runs_and_alby() -> List<Rental> {
  run("farsta", 4_000)
    + run("kista", 3_400)
    + run("solna", 3_200)
    + located("alby", building(1, 5, 100))
}

test "a date that would fall before ready_on becomes that day" with scenarios {
  with_server(() => {
    post_all(landlord("ann"), three_runs_and_alby())
    bo = applicant_with("bo", tenant)
    for query in [ready_in(0), ready_in(612), "ready_on="] {
      expect bo.get("/me/forecast?district=Kista&{query}").body
        == bo.get("/me/forecast?district=Kista").body
    }

    for (days, range) in [
      (0, (612, 946)),
      (613, (613, 946)),
      (946, (946, 946)),
      (1_200, (1_200, 1_200)),
      (36_500, (36_500, 36_500)),
    ] {
      reply = bo.get("/me/forecast?district=Kista&{ready_in(days)}")
      expect range_in(reply) == range and reply.text_at("standing") == "catching_up"
      expect reply.int_at("days_behind") == 490 and reply.int_at("rentals") == 110
    }

    alby = bo.get("/me/forecast?district=Alby&{ready_in(700)}")
    expect alby.json_at("remaining") == "null" and alby.text_at("trend") == "too_few_rentals"
  })
}

test "the rows' chances and order go by the ranges that are shown" with scenarios {
  with_server(() => {
    post_all(landlord("ann"), three_runs_and_alby())
    bo = applicant_with("bo", tenant)
    reply = bo.get("/me/options?{ready_in(700)}&by={days_ago(-700)}")
    expect column(reply, "district") == ["solna", "kista", "farsta", "alby"]
    expect range_column(reply) == [some((700, 700)), some((700, 946)), some((1_676, 2_321)), none]
    expect column(reply, "chance") == ["likely", "possible", "unlikely", "unknown"]
    expect reply.json_at("options.1.forecast")
      == bo.get("/me/forecast?district=Kista&{ready_in(700)}").body

    expect column(bo.get("/me/options?{ready_in(945)}"), "district")[..2] == ["solna", "kista"]
    expect column(bo.get("/me/options?{ready_in(946)}"), "district")[..2] == ["kista", "solna"]
    for query in [ready_in(0), "ready_on="] {
      expect bo.get("/me/options?{query}").body == bo.get("/me/options").body
    }
  })
}

test "another district saves only the days after ready_on" with scenarios {
  with_server(() => {
    post_all(landlord("ann"), three_runs_and_alby())
    bo = applicant_with("bo", tenant)
    soon = bo.get("/me/options?district=Farsta&{ready_in(700)}")
    expect column(soon, "district", "elsewhere") == ["solna", "kista"]
    expect column(soon, "days_saved", "elsewhere") == ["1621", "1375"]

    late = bo.get("/me/options?district=Farsta&{ready_in(2_320)}")
    expect range_column(late) == [some((2_320, 2_321))]
    expect column(late, "district", "elsewhere") == ["kista", "solna"]
    expect column(late, "days_saved", "elsewhere") == ["1", "1"]
    expect bo.get("/me/options?district=Farsta&{ready_in(2_321)}").json_at("elsewhere") == "[]"
  })
}

test "someone who is ahead waits until ready_on, and that queue still comes first" with scenarios {
  with_server(() => {
    post_all(landlord("ann"), run("tumba", 2_900) + run("kista", 3_400))
    bo = applicant_with("bo", tenant)
    tumba = bo.get("/me/forecast?district=Tumba&{ready_in(400)}")
    expect tumba.text_at("standing") == "ahead" and tumba.int_at("days_behind") == -10
    expect range_in(tumba) == (400, 400)

    reply = bo.get("/me/options?{ready_in(1_000)}")
    expect column(reply, "district") == ["tumba", "kista"]
    expect range_column(reply) == [some((1_000, 1_000)), some((1_000, 1_000))]
  })
}

test "a queue that closes before ready_on gives no chance, and saves no days" with scenarios {
  with_server(() => {
    post_all(landlord("ann"), up_to_age(25, run("kista", 2_900)) + run("farsta", 4_000))
    bo = applicant_with("bo", samples.student)
    in_time = bo.get("/me/options?district=Farsta&{ready_in(999)}")
    expect range_column(in_time, "elsewhere") == [some((999, 999))]

    too_old = "{ready_in(1_000)}&by={days_ago(-3_000)}"
    expect bo.get("/me/options?district=Farsta&{too_old}").json_at("elsewhere") == "[]"
    kista = bo.get("/me/options?district=Kista&{too_old}")
    expect range_column(kista) == [none] and column(kista, "chance") == ["unknown"]
    expect column(kista, "open_until") == ["{days_ago(-999)}"]
    expect column(kista, "district", "elsewhere") == ["farsta"]
  })
}
