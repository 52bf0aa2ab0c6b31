// Runs the real server for the scenes in scenes/, on a simulated network, disk and clock. It starts
// on 2027-03-01.
import server/scenarios

pub fn with_server(scenario: fn()) { in_zone("UTC", scenario) }

pub fn in_zone(name: Str, scenario: fn()) {
  scenarios.run(
    main,
    settings: ["TIME_ZONE={name}", "STAFF_NAME=clerk", "STAFF_PASSWORD=clerk password"],
    scenario,
  )
}
