// The queries that a search refuses, and which parameter its 400 names.
import server/scenarios { anonymous }
import ../main { with_server }
import ../samples { days_ago, tenant }
import ./helpers { MadeUpName, applicant_with, ready_in, refused_parameter, searches, sign_up }

test "an unknown, empty or repeated kind is refused by name" with scenarios {
  with_server(() => {
    bo = applicant_with("bo", samples.student)
    for (path, _) in searches {
      for kinds in ["luxury", "Youth", "0", "", "youth&kind=", "youth&kind", "youth&kind=youth"] {
        expect refused_parameter(bo.get("{path}?kind={kinds}")) == "kind"
      }
    }
  })
}

test "a day that has passed is refused by name" with scenarios {
  with_server(() => {
    bo = applicant_with("bo", samples.student)
    for query in ["by=2027-02-28", "by=1899-12-31", "by=soon", "from=2020-01-01&by=2027-02-28"] {
      expect refused_parameter(bo.get("/me/options?{query}")) == "by"
    }
  })
}

test "a by that's before ready_on is refused by name" with scenarios {
  with_server(() => {
    bo = applicant_with("bo", tenant)
    for query in ["by={days_ago(-699)}", "by=2027-02-28", "from=&by={days_ago(-699)}"] {
      expect refused_parameter(bo.get("/me/options?{ready_in(700)}&{query}")) == "by"
    }
  })
}

test "a ready_on that has passed, is too far away or isn't a date is refused by name"
    with scenarios {
  with_server(() => {
    bo = applicant_with("bo", tenant)
    bad: List<Text> = [ready_in(-1), ready_in(36_501), "ready_on=2030-02-30", "ready_on=9999-12-31"]
    for query in bad {
      for target in ["forecast?", "forecast?from=&", "options?", "options?from=&by=2027-02-28&"] {
        expect refused_parameter(bo.get("/me/{target}{query}")) == "ready_on"
      }
    }

    for path in ["/waits", "/pace", "/me/homes", "/me/compromise"] {
      expect refused_parameter(bo.get("{path}?{ready_in(700)}")) == "ready_on"
    }
  })
}

test "a search is refused if it has a parameter that its route doesn't take" with scenarios {
  with_server(() => {
    bo = applicant_with("bo", samples.applicant(days_ago(3_000)))
    for (target, name) in [
      ("/waits?districts=Kista", "districts"),
      ("/waits?from=2026-01-01&to=2025-01-01&foo=1", "foo"),
      ("/pace?from=2020-01-01", "from"),
      ("/me/forecast?maxrent=", "maxrent"),
      ("/me/forecast?by=2099-01-01", "by"),
      ("/me/options?from=2020-01-01", "from"),
      ("/me/compromise?limit=5", "limit"),
    ] {
      expect refused_parameter(bo.get(target)) == name
    }

    expect bo.get("/me/homes?district=Kista&district=Solna&offset=0&limit=5").status() == 200
  })
}

test "a 401 comes first, then a bad value, then an unknown parameter, and then a 404"
    with scenarios {
  with_server(() => {
    bo = sign_up("bo")
    expect anonymous().get("/me/forecast?foo=1").status() == 401
    for (target, name) in [
      ("/me/homes?foo=1&limit=0", "limit"),
      ("/waits?foo=1&max_rent=x", "max_rent"),
      ("/me/options?foo=1&bar=1", "foo"),
      ("/me/forecast?foo=1", "foo"),
    ] {
      expect refused_parameter(bo.get(target)) == name
    }

    expect bo.get("/me/forecast").status() == 404
    expect bo.get("/rentals?foo=1").status() == 200  // It isn't a search.
  })
}

const wish_names: List<Text> = [
  "district", "kind", "max_rent", "min_rooms", "max_rooms", "min_area",
]

test "a search reads each parameter that it's sent, or else refuses it by name" (
  made_up: MadeUpName,
) with scenarios {
  with_server(() => {
    bo = applicant_with("bo", samples.applicant(days_ago(3_000)))
    near_misses: List<Text> = ["districts", "District", "max-rent", "max_rent ", "min_area[]", ""]
    names = wish_names + searches.flat_map(search => search.1) + near_misses + [made_up]
    for (path, others) in searches {
      for name in names {
        (sent, is_taken) = (name.percent_encode(), wish_names.has(name) or others.has(name))

        // No parameter takes a line feed, so one that's read is refused too, but for its value.
        for value in ["%0A", "1", ""].first_items(if is_taken { 1 } else { 3 }) {
          reply = bo.get("{path}?district=Kista&{sent}={value}")
          expect reply.status() == 400 and reply.text_at("message").contains(name)
          expect reply.contains("isn't a parameter") == not is_taken
        }
      }
    }
  })
}
