// Who the admin is, and how one is replaced.
import server/scenarios { TestClient, start }
import ../main { with_server }
import ./helpers { landlord, log_in, sign_up, try_login }

fn restart_with_admin(name: Str) {
  start(["ADMIN_NAME={name}", "ADMIN_PASSWORD={name} password"])
}

// Returns what each of the admin's routes replies. An admin leaves Ann approved.
fn try_admin_routes(client: TestClient) -> List<(Int, Text)> {
  replies = [
    client.delete("/landlords/ann"),
    client.put("/landlords/ann", ""),
    client.get("/landlords"),
  ]
  replies.map(reply => (Int(reply.status()), reply.body))
}

const as_admin: List<(Int, Text)> = [
  (204, ""),
  (204, ""),
  (200, `{"landlords":[{"name":"ann","rentals":0}]}`),
]

test "a new admin replaces the old one for good" with scenarios {
  with_server(() => {
    (boss, _, bo) = (log_in("boss"), landlord("ann"), sign_up("bo"))
    refused = try_admin_routes(bo)
    expect refused.map(reply => reply.0) == [403, 403, 403]

    restart_with_admin("bo")
    expect try_admin_routes(boss) == as_admin and try_admin_routes(bo) == refused

    for name in ["chief", "boss"] {
      restart_with_admin(name)
      chief = log_in("chief")
      expect chief.get("/landlords").text_at("landlords.0.name") == "ann"
      expect try_admin_routes(chief) == as_admin
      for client in [boss, log_in("boss"), bo] { expect try_admin_routes(client) == refused }
    }
  })
}

test "a name that an admin has or had adds no admin, and changes no password" with scenarios {
  with_server(() => {
    (boss, _) = (log_in("boss"), landlord("ann"))
    start(["ADMIN_NAME=boss", "ADMIN_PASSWORD=another password"])
    expect try_login("boss", "boss password").status() == 200
    expect try_login("boss", "another password").status() == 401
    expect boss.get("/landlords").status() == 200

    expect boss.delete("/me").status() == 204
    restart_with_admin("boss")
    expect try_login("boss", "boss password").status() == 401

    restart_with_admin("chief")
    expect log_in("chief").get("/landlords").text_at("landlords.0.name") == "ann"
  })
}

type AdminName = boss | chief | deputy | ann

test "after any starts, only the admin who was added last can use the admin's routes" (
  starts: [AdminName; 4],
) with scenarios {
  with_server(() => {
    var clients = Map.of_pairs([(AdminName.boss, log_in("boss")), (AdminName.ann, landlord("ann"))])
    var admin = AdminName.boss
    refused = try_admin_routes(sign_up("bo"))
    for name in starts {
      restart_with_admin(name.name)
      if not clients.has(name) {
        clients[name] = log_in(name.name)
        admin = name
      }

      for member, client in clients {
        expect try_admin_routes(client) == if member == admin { as_admin } else { refused }
      }
    }
  })
}

test "whatever fails while an admin is replaced, there's just one" with scenarios {
  set_time_limit(120s)
  with_server(() => {
    boss = log_in("boss")
    simulate(() => restart_with_admin("chief"))
    chief = try_login("chief", "chief password")
    if chief.status() == 200 {
      expect log_in("chief").get("/landlords").status() == 200
      expect boss.get("/landlords").status() == 403
    } else {
      expect chief.status() == 401 and boss.get("/landlords").status() == 200
    }
  })
}
