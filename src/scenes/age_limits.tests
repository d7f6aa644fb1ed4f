// Which homes a forecast leaves out because the applicant would outgrow them.
import server/scenarios { Reply }
import ../applicant { Applicant }
import ../main { with_server }
import ../samples { day, days_ago, run, stuck_run, tenant, up_to_age }
import ./helpers { applicant_with, column, landlord, post_all, range_in, ready_in, save_details }

// Returns a forecast's standing, and how many rentals it keeps and leaves out as outgrown.
fn basis_of(reply: Reply) -> (Text, Int, Int) {
  (reply.text_at("standing"), reply.int_at("rentals"), reply.int_at("rentals_outgrown"))
}

test "homes that they'll outgrow don't take with them the ones that they won't" with scenarios {
  with_server(() => {
    bo = applicant_with("bo", Applicant { joined_on: days_ago(700), born_on: day("2003-03-01") })
    up_to_30 = samples.history(ago => 2_000 + ago)
    post_all(landlord("ann"), up_to_age(30, up_to_30))

    // Bo is 24, and will be 28 at most.
    alone = bo.get("/me/forecast")
    expect alone.text_at("remaining.latest") == "2031-04-26"

    post_all(landlord("cy"), up_to_age(25, run("farsta", 2_600)))
    both = bo.get("/me/forecast")
    expect both.json_at("remaining") == alone.json_at("remaining")
    expect both.int_at("rentals") == 110 and both.int_at("rentals_outgrown") == 110
  })
}

test "homes that they'll be too old for by ready_on give no date" with scenarios {
  with_server(() => {
    post_all(landlord("ann"), up_to_age(25, run("kista", 3_200) + run("kista", 3_200)))
    bo = applicant_with("bo", samples.student)
    expect range_in(bo.get("/me/forecast?{ready_in(999)}")) == (999, 999)
    too_old = bo.get("/me/forecast?{ready_in(1_000)}")
    expect too_old.json_at("remaining") == "null"
    expect too_old.int_at("rentals") == 0 and too_old.int_at("rentals_outgrown") == 220

    // The homes that are left give their own range, which is later.
    post_all(landlord("cy"), run("kista", 3_500))
    expect range_in(bo.get("/me/forecast?{ready_in(999)}")) == (999, 999)
    rest = bo.get("/me/forecast?{ready_in(1_000)}")
    expect range_in(rest) == (1_000, 1_175) and rest.int_at("rentals_outgrown") == 220
  })
}

test "neither ready_on nor joining earlier takes away the range of unrestricted homes"
    with scenarios {
  with_server(() => {
    turns_23_in_51_days = Applicant { joined_on: days_ago(1_000), born_on: day("2004-04-21") }
    (cy, bo) = (landlord("cy"), applicant_with("bo", turns_23_in_51_days))
    post_all(cy, up_to_age(23, run("farsta", 1_200)))
    post_all(
      landlord("ann"),
      up_to_age(22, run("farsta", 1_200))
        + up_to_age(30, stuck_run("farsta", 1_600))
        + run("farsta", 1_400),
    )

    for (days, range) in [
      (0, (612, 946)),
      (417, (612, 946)),
      (612, (612, 946)),
      (2_000, (2_000, 2_000)),
    ] {
      reply = bo.get("/me/forecast?{ready_in(days)}")
      expect basis_of(reply) == ("catching_up", 110, 330) and range_in(reply) == range
    }

    for i in 0..110 { expect cy.delete("/rentals/{i}").status() == 204 }
    _ = save_details(bo, Applicant { ..turns_23_in_51_days, joined_on: days_ago(1_100) })
    earlier = bo.get("/me/forecast")
    expect basis_of(earlier) == ("catching_up", 110, 220) and range_in(earlier) == (434, 717)
  })
}

test "joining earlier loses a range if it puts them ahead in a larger set that gives none"
    with scenarios {
  with_server(() => {
    stuck = up_to_age(40, stuck_run("farsta", 3_600))
    post_all(landlord("ann"), run("farsta", 2_900) + stuck + stuck)
    bo = applicant_with("bo", Applicant { ..tenant, joined_on: days_ago(3_600) })
    later = bo.get("/me/forecast")
    expect basis_of(later) == ("ahead", 110, 220) and range_in(later) == (0, 0)

    cy = applicant_with("cy", Applicant { ..tenant, joined_on: days_ago(3_601) })
    earlier = cy.get("/me/forecast")
    expect basis_of(earlier) == ("ahead", 330, 0) and range_in(earlier) is none
    expect earlier.text_at("trend") == "not_advancing" and earlier.int_at("days_behind") == -1
  })
}

const turns_26_in_417_days = Applicant { joined_on: days_ago(3_000), born_on: day("2002-04-21") }

test "youth homes that stand still don't hide the range of the others" with scenarios {
  with_server(() => {
    stuck = up_to_age(25, stuck_run("farsta", 3_600))
    post_all(landlord("ann"), stuck + stuck + run("farsta", 3_400))
    bo = applicant_with("bo", turns_26_in_417_days)
    for (days, range) in [(0, (612, 946)), (700, (700, 946))] {
      reply = bo.get("/me/forecast?{ready_in(days)}")
      expect basis_of(reply) == ("catching_up", 110, 220) and range_in(reply) == range
    }

    expect basis_of(bo.get("/me/forecast?kind=youth")) == ("not_catching_up", 220, 0)
  })
}

test "homes that close before ready_on give no standing, and hide no other district"
    with scenarios {
  with_server(() => {
    stuck = up_to_age(25, stuck_run("tumba", 2_500))
    post_all(landlord("ann"), stuck + stuck + run("kista", 3_400))
    bo = applicant_with("bo", turns_26_in_417_days)
    in_time = bo.get("/me/forecast?{ready_in(416)}")
    expect in_time.text_at("standing") == "ahead" and in_time.json_at("remaining") == "null"
    expect bo.get("/me/options?district=Tumba&{ready_in(416)}").json_at("elsewhere") == "[]"

    too_old = bo.get("/me/forecast?{ready_in(417)}")
    expect basis_of(too_old) == ("catching_up", 110, 220) and range_in(too_old) == (612, 946)
    tumba = bo.get("/me/options?district=Tumba&{ready_in(417)}")
    expect column(tumba, "forecast.standing") == ["unknown"]
    expect column(tumba, "forecast.trend") == ["too_few_rentals"]
    expect column(tumba, "forecast.rentals") == ["0"]
    expect column(tumba, "forecast.rentals_outgrown") == ["220"]
    expect column(tumba, "district", "elsewhere") == ["kista"]
    expect column(tumba, "days_saved", "elsewhere") == ["null"]
  })
}
