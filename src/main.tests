// Tests of the whole service, which run it on a simulated network, disk and clock.
import server/scenarios

pub fn with_service(scene: fn()) {
  settings = ["OPERATOR_NAME=olga", "OPERATOR_PASSWORD=olga's password"]
  scenarios.run(main, settings: settings, scene)
}
