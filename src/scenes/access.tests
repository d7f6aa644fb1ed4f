// Who can see or change what, including an applicant's details.
import server/access_test { Customer }
import server/request_search
import server/scenarios { anonymous }
import server/two_worlds
import ../applicant { Applicant }
import ../main { with_server }
import ../rental { Rental, Restrictions }
import ../samples { day, days_ago, ten_years }
import ./helpers {
  homes_for_every_search, landlord, log_in, post_all, post_rental, save_details, searches, sign_up,
}

test "an applicant saves their details, unless they can't be true" with scenarios {
  with_server(() => {
    ann = sign_up("ann")
    expect ann.get("/me/details").status() == 404
    expect save_details(ann, samples.applicant(days_ago(0))).status() == 204
    expect save_details(ann, samples.applicant(days_ago(-1))).status() == 400
    expect ann.put("/me/details", `{"joined_on":"2000-01-01","born_on":"2000-01-02"}`).status()
      == 400
    expect ann.get("/me/details").text_at("joined_on") == "2027-03-01"
  })
}

// The next four tests find each route by themselves, starting from what this sends.
fn set_up_customer(name: Str) -> Customer {
  (owner, spare) = (landlord(name), log_in(name))
  expect post_rental(owner, "{name}-1", ten_years).status() == 201
  expect save_details(owner, samples.applicant(day("2012-01-01"))).status() == 204
  Customer {
    people: [owner],
    staff: [log_in("boss")],
    staff_only: ["/landlords/*"],
    leavers: [(spare, spare.new_request("POST", "/logout", ""))],
  }
}

// These draw on every landlord's rentals, which are public.
const shared_replies: List<access_test.Exception> = [
  :shared_reply("GET /waits"),
  :shared_reply("GET /pace"),
  :shared_reply("GET /me/homes"),
  :shared_reply("GET /me/compromise"),
  :shared_reply("GET /me/forecast"),
  :shared_reply("GET /me/options"),
]

// The other tests that start from `set_up_customer` take ten times as long with these searches.
fn set_up_and_search(name: Str) -> Customer {
  customer = set_up_customer(name)
  for (path, _) in searches {
    expect customer.people[0].get("{path}?kind=ordinary&kind=youth").status() == 200
  }

  customer
}

test "each route keeps customers apart" with scenarios {
  set_time_limit(5m)
  access_test.run(with_server, set_up_and_search, shared_replies)
}

test "no sequence of requests breaks a rule" (seed: request_search.Seed) with scenarios {
  request_search.run(with_server, seed, set_up_customer)
}

test "nobody else can tell that Ann has saved her details" with scenarios {
  two_worlds.run(with_server, worlds => {
    (ann, bo) = (sign_up("ann"), set_up_customer("bo").people[0])
    _ = worlds.secretly(
      owner: ann,
      outsiders: [bo, log_in("boss"), anonymous()],
      () => save_details(ann, samples.applicant(day("2009-09-09"))),
    )
  })
}

test "nobody else can tell what Ann's details are, even her landlord" with scenarios {
  two_worlds.run(with_server, worlds => {
    (ann, bo) = (sign_up("ann"), set_up_customer("bo").people[0])
    post_all(bo, homes_for_every_search(Restrictions { students_only: true, max_age: 30 }))
    student = Applicant {
      joined_on: day("2019-09-09"),
      born_on: day("2001-01-01"),
      is_student: true,
      income: 12_345,
      household: 1,
    }

    _ = worlds.secretly_either(
      owner: ann,
      outsiders: [bo, log_in("boss"), anonymous()],
      () => save_details(ann, student),
      () => save_details(ann, samples.applicant(days_ago(1))),
    )
  })
}

// The access test can't check this, since its leaver has no ids of their own.
test "a session that has ended can't reach its member's rentals or details" with scenarios {
  with_server(() => {
    ann = set_up_customer("ann").people[0]
    expect ann.post("/logout", "").status() == 204

    for path in [
      "/rentals", "/me/details", "/me/homes", "/me/forecast", "/me/options", "/me/compromise",
    ] {
      expect ann.get(path).status() == 401
    }

    expect post_rental(ann, "ann-1", Rental { ..ten_years, rent: 1 }).status() == 401
    expect ann.delete("/rentals/ann-1").status() == 401
    expect save_details(ann, samples.applicant(days_ago(1))).status() == 401
    expect log_in("ann").get("/rentals").int_at("rentals.0.rent") == 8_000
  })
}
