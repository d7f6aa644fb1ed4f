// What the scenes share: first the steps that they take, and then ways to read a reply.
import json
import server/scenarios { Reply, TestClient, anonymous, as_user }
import ../applicant { Applicant }
import ../rental { Rental, Restrictions }
import ../samples { days_ago }

pub fn sign_up(name: Str) -> TestClient {
  as_user(name).with_login(anonymous().post("/join", "name={name}&password={name}+password", :form))
}

pub fn try_login(name: Str, password: Str) -> Reply {
  anonymous().post("/login", "name={name}&password={password.percent_encode()}", :form)
}

pub fn log_in(name: Str) -> TestClient {
  as_user(name).with_login(try_login(name, "{name} password"))
}

pub fn landlord(name: Str) -> TestClient {
  member = sign_up(name)
  expect log_in("boss").put("/landlords/{name}", "").status() == 204
  member
}

pub fn applicant_with(name: Str, details: Applicant) -> TestClient {
  member = sign_up(name)
  expect save_details(member, details).status() == 204
  member
}

pub fn save_details(client: TestClient, details: Applicant) -> Reply {
  client.put("/me/details", json.encode(details))
}

pub fn post_rental(client: TestClient, reference: Str, rental: Rental) -> Reply {
  client.put("/rentals/{reference}", json.encode(rental))
}

pub fn post_all(client: TestClient, rentals: [Rental]) {
  for i, rental in rentals { expect post_rental(client, "{i}", rental).status() == 201 }
}

pub fn replace_all(client: TestClient, rentals: [Rental]) {
  for i, rental in rentals { expect post_rental(client, "{i}", rental).status() == 200 }
}

pub fn ready_in(days: Int) -> Text { "ready_on={days_ago(-days)}" }

// Each route that draws on the rentals, and what it takes besides the wishes.
pub const searches: List<(Text, List<Text>)> = [
  ("/waits", ["from", "to"]),
  ("/pace", []),
  ("/me/homes", ["offset", "limit"]),
  ("/me/forecast", ["ready_on"]),
  ("/me/compromise", []),
  ("/me/options", ["ready_on", "by", "offset", "limit"]),
]

pub type MadeUpName = Text where it.size <= 40

// Returns the reply of each route that draws on the rentals, by its path.
pub fn search_all(client: TestClient) -> Map<Text, Text> {
  Map.of(searches, ((path, _)) => (path, client.get("{path}?max_rent=8000").body))
}

pub fn all_differ(replies: Map<Text, Text>, others: Map<Text, Text>) -> Bool {
  replies.all((_, reply) => not others.values().has(reply))
}

// Returns homes that change every reply of `search_all`, for someone 3,000 days in line. One is
// within its rent, and the other takes a compromise.
pub fn homes_for_every_search(restrictions: Restrictions = Restrictions {}) -> List<Rental> {
  home = Rental { ..samples.rental(days_ago(1_000), days_ago(10)), restrictions }
  [home, Rental { ..home, rent: 8_100 }]
}

// Returns a field of each row in one of the reply's lists, as JSON without quotes.
pub fn column(reply: Reply, field: Str, list: Str = "options") -> List<Text> {
  List.filled_by(reply.int_at("{list}.size"), i => {
    reply.json_at("{list}.{i}.{field}").replace(`"`, "")
  })
}

// Returns a forecast's range in days from today, having checked that its dates and trend agree.
// `at` is where the forecast is in the reply, as in "options.0.forecast.", unless it's all of it.
pub fn range_in(reply: Reply, at: Str = "") -> (Int, Int)? {
  if reply.json_at("{at}remaining") == "null" { return none }

  least = reply.int_at("{at}remaining.at_least.days")
  most = reply.int_at("{at}remaining.at_most.days")
  expect reply.text_at("{at}remaining.earliest") == "{days_ago(-least)}"
  expect reply.text_at("{at}remaining.latest") == "{days_ago(-most)}"
  expect reply.text_at("{at}trend") == "advancing"
  (least, most)
}

// Returns the range of each row in one of the lists of /me/options.
pub fn range_column(reply: Reply, list: Str = "options") -> List<(Int, Int)?> {
  List.filled_by(reply.int_at("{list}.size"), i => range_in(reply, "{list}.{i}.forecast."))
}

// Returns the parameter that a reply's message begins with, or none if it isn't such a 400.
pub fn refused_parameter(reply: Reply) -> Text? {
  if reply.status() != 400 { return none }
  message = reply.text_at("message")
  (name, why) = message.cut_text(": ")
  if why is none { none } else { name }
}
