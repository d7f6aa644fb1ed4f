// Posting rentals, and whose rentals count.
import json
import tasks
import server/scenarios { anonymous, kill, start, wait }
import ../main { with_server }
import ../rental { Rental }
import ../samples { days_ago, ten_years }
import ./helpers {
  all_differ, applicant_with, homes_for_every_search, landlord, log_in, post_all, post_rental,
  replace_all, search_all, sign_up,
}

test "a rental is saved with its wait, and survives a crash" with scenarios {
  with_server(() => {
    ann = landlord("ann")
    saved = post_rental(ann, "a", ten_years)
    expect saved.status() == 201 and saved.int_at("wait_days") == 3_652

    kill()
    start([])
    expect post_rental(ann, "a", ten_years).status() == 200
  })
}

test "a rental that can't be true is refused" with scenarios {
  with_server(() => {
    ann = landlord("ann")
    for (good, bad, status) in [
      ("2017-02-01", "2027-02-02", 400),
      ("2017-02-01", "2017-02-29", 400),
      ("2017-02-01", "0217-02-01", 400),
      ("2027-02-01", "2027-03-02", 409),
      ("farsta", " ", 400),
      ("8000", "-1", 400),
      ("2.0", "0.5", 400),
      (`"students_only":false`, `"student_only":true`, 400),
      (`"students_only":false`, `"min_age":30,"max_age":25`, 400),
    ] {
      expect ann.put("/rentals/a", json.encode(ten_years).replace(good, bad)).status() == status
    }
  })
}

test "a rental that's sent twice at once is added once" with scenarios {
  with_server(() => {
    ann = landlord("ann")
    statuses =
      simulate(only: [], () => tasks.map_index(2, _ => post_rental(ann, "a", ten_years).status()))
    expect statuses.sorted() == [200, 201]
  })
}

test "a landlord lists, corrects and withdraws their own rentals" with scenarios {
  with_server(() => {
    (ann, bo) = (landlord("ann"), landlord("bo"))
    for reference in ["a", "b", "c"] { _ = post_rental(ann, reference, ten_years) }
    expect post_rental(ann, "c", Rental { ..ten_years, rent: 9_000 }).status() == 200
    expect bo.delete("/rentals/a").status() == 404
    expect ann.delete("/rentals/b").status() == 204

    first = ann.get("/rentals?limit=1")
    expect first.text_at("rentals.0.reference") == "a"
    rest = ann.get("/rentals?cursor={first.text_at("next")}")
    expect rest.int_at("rentals.size") == 1 and rest.int_at("rentals.0.rent") == 9_000
    expect bo.get("/rentals").int_at("rentals.size") == 0
  })
}

// Each run has a different fault inside `simulate`, such as a power loss or a full disk.
test "whatever fails, an acknowledged rental is kept and a retry doesn't add it twice"
    with scenarios {
  with_server(() => {
    ann = landlord("ann")
    replies = simulate(() => tasks.map_index(3, i => post_rental(ann, "flat-{i}", ten_years)))
    saved = ann.get("/rentals")
    for i, reply in replies {
      if reply.end is :status(201) { expect saved.contains("flat-{i}") }
    }

    for i in 0..3 { _ = post_rental(ann, "flat-{i}", ten_years) }
    expect ann.get("/rentals").int_at("rentals.size") == 3
  })
}

test "only a member whom an admin has approved may post a rental" with scenarios {
  with_server(() => {
    (boss, ann) = (log_in("boss"), sign_up("ann"))
    expect post_rental(ann, "a", ten_years).status() == 403
    expect ann.put("/landlords/ann", "").status() == 403
    expect boss.put("/landlords/nobody", "").status() == 404

    expect boss.put("/landlords/ann", "").status() == 204
    expect post_rental(ann, "a", ten_years).status() == 201
    expect boss.get("/landlords").json_at("landlords") == `[{"name":"ann","rentals":1}]`

    expect boss.delete("/landlords/ann").status() == 204
    expect post_rental(ann, "b", ten_years).status() == 403
    expect ann.delete("/rentals/a").status() == 204
  })
}

test "rentals stop counting when their landlord is suspended or leaves" with scenarios {
  with_server(() => {
    (ann, boss) = (landlord("ann"), log_in("boss"))
    _ = post_rental(ann, "a", ten_years)
    _ = boss.delete("/landlords/ann")
    expect anonymous().get("/waits").int_at("rentals") == 0
    _ = boss.put("/landlords/ann", "")
    expect anonymous().get("/waits").int_at("rentals") == 1

    expect ann.delete("/me").status() == 204
    wait(1m)
    expect anonymous().get("/waits").int_at("rentals") == 0
  })
}

test "no route counts a rental that's withdrawn, or whose landlord is suspended or has left"
    with scenarios {
  with_server(() => {
    (cy, boss) = (landlord("cy"), log_in("boss"))
    bo = applicant_with("bo", samples.applicant(days_ago(3_000)))
    post_all(landlord("ann"), samples.half_pace())
    without = search_all(bo)
    post_all(cy, homes_for_every_search())
    counted = search_all(bo)
    expect all_differ(counted, without)

    replace_all(cy, homes_for_every_search())
    expect search_all(bo) == counted

    expect boss.delete("/landlords/cy").status() == 204
    expect search_all(bo) == without
    kill()
    start([])
    expect search_all(bo) == without
    expect boss.put("/landlords/cy", "").status() == 204
    expect search_all(bo) == counted

    for reference in ["0", "1"] { expect cy.delete("/rentals/{reference}").status() == 204 }
    expect search_all(bo) == without

    post_all(cy, homes_for_every_search())
    expect cy.delete("/me").status() == 204
    wait(1s)  // A background job deletes a removed member's rows.
    expect search_all(bo) == without

    // Whoever takes the name next inherits neither the approval nor the rentals.
    expect post_rental(sign_up("cy"), "0", ten_years).status() == 403
    expect boss.put("/landlords/cy", "").status() == 204
    expect search_all(bo) == without
  })
}

test "landlords, an admin and a guest who act at once leave the count right" with scenarios {
  with_server(() => {
    (ann, bo, boss) = (landlord("ann"), landlord("bo"), log_in("boss"))
    replies = simulate(only: [], () => tasks.map_index(4, i => match i {
      0 => post_rental(ann, "a", ten_years)
      1 => post_rental(bo, "a", ten_years)
      2 => boss.delete("/landlords/bo")
      else => anonymous().get("/waits")
    }))

    expect replies[0].status() == 201 and replies[2].status() == 204
    expect replies[1].status()
      == if bo.get("/rentals").int_at("rentals.size") == 1 { 201 } else { 403 }
    expect replies[3].status() == 200
    expect anonymous().get("/waits").int_at("rentals") == 1
  })
}
