// A scene runs the real server on a simulated network, disk and clock. These ones try every route,
// including any that's added later. Those for each feature are in tests/server/.

import json
import server/access_test { Customer }
import server/request_search
import server/scenarios
import ./tests/server/bodies { Sharing, gulu, resource }
import ./tests/server/calls { add_item, assemble, hire, log_in, new_account, released, share }

pub fn with_server(scene: fn()) {
  scenarios.run(main, settings: ["ADMIN_NAME=root", "ADMIN_PASSWORD=root password"], scene)
}

fn set_up_staff(name: Str) -> Customer {
  admin = log_in("root")
  coordinator = hire(admin, "{name}-coordinator", "coordinator")
  curator = hire(admin, "{name}-curator", "curator")
  technician = hire(admin, "{name}-technician", "technician")
  spare = admin.post("/staff", new_account("{name}-spare", "technician")).text_at("id")
  passwords =
    json.object().put("old_password", "{name}-spare password").put("password", "a new password")
  expect log_in("{name}-spare").post("/password", passwords.finish()).status() == 200
  expect admin.delete("/staff/{spare}").status() == 204

  expect coordinator.put("/schools/{name}", gulu).status() == 201
  expect add_item(curator, "{name}-chart", resource(5_000)).status() == 201
  expect add_item(curator, "{name}-film", resource(900_000)).status() == 201
  for sharing in [Sharing.nobody, :schools(["gulu"]), :any_school] {
    expect share(curator, "{name}-film", sharing, recall: true).status() == 200
  }

  path = released(coordinator, 20_000, name)
  expect technician.get("{path}/pages/item-{name}-chart.html").status() == 200
  expect assemble(coordinator, 20_000, name, start_page: true).status() == 201

  Customer {
    people: [admin, coordinator, curator, technician],
    refused: [
      (coordinator, "/staff/*"),
      (curator, "/staff/*"),
      (curator, "POST PUT DELETE /* except /items/* /login /logout /password"),
      (curator, "/editions/:id/unavailable"),
      (technician, "/staff/*"),
      (technician, "/items/*"),
      (technician, "POST PUT DELETE /* except /login /logout /password"),
      (technician, "/editions/:id/unavailable"),
    ],
  }
}

test "each route refuses strangers, and the roles that it isn't for" with scenarios {
  set_time_limit(5m)
  access_test.run(with_server, set_up_staff, [:shared("/*")])
}

test "no sequence of requests breaks a rule" (seed: request_search.Seed) with scenarios {
  request_search.run(with_server, seed, set_up_staff)
}
