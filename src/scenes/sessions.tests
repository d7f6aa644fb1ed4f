// Tokens that sign nobody in, and leaving.
import server/scenarios { anonymous, kill, start, wait }
import ../main { with_server }
import ../samples { days_ago }
import ./helpers { MadeUpName, save_details, searches, sign_up, try_login }

test "someone who has logged out isn't given a guest's figures for their old token" with scenarios {
  with_server(() => {
    bo = sign_up("bo")
    expect bo.post("/logout", "").status() == 204

    made_up = anonymous().with_header("authorization", "Bearer s_{"0".repeat(32)}")
    for path in ["/waits", "/pace"] {
      expect bo.get(path).status() == 401 and made_up.get(path).status() == 401
      expect anonymous().get(path).status() == 200
    }
  })
}

test "no search answers an Authorization header that signs nobody in" (made_up: MadeUpName)
    with scenarios {
  with_server(() => {
    expired = sign_up("ann")
    kill()
    wait(24h * 31)  // A session lasts 30 days.
    start([])
    deleted = sign_up("bo")
    expect deleted.delete("/me").status() == 204
    token = try_login("ann", "ann password").text_at("token")
    live = anonymous().with_header("authorization", "Bearer {token}")
    expect save_details(live, samples.applicant(days_ago(3_000))).status() == 204

    // A scene can't send an empty header, so test/run.py does.
    word = made_up.percent_encode()
    headers: List<Text> = [
      "Bearer {word}",
      "Bearer {token}0",
      "Basic {token}",
      token,
      "x{word}",
      "Bearer",
    ]
    strangers = headers.map(header => anonymous().with_header("authorization", header))
    for (path, _) in searches {
      expect live.get(path).status() == 200
      for client in strangers + [expired, deleted] { expect client.get(path).status() == 401 }
    }
  })
}

test "an old session needs the password to delete the account" with scenarios {
  with_server(() => {
    ann = sign_up("ann")
    wait(24h)
    expect ann.delete("/me").status() == 403
    expect ann.call("DELETE", "/me", `{"password":"ann password"}`).status() == 204
  })
}
