// The tests in scenes/ run the real server on a simulated network, disk and clock, from 1 March
// 2027. Each file there begins by saying what it covers.
import server/scenarios

pub fn with_server(scenario: fn()) {
  scenarios.run(main, settings: ["ADMIN_NAME=boss", "ADMIN_PASSWORD=boss password"], scenario)
}
