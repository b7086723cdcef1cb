// These tests run the real server on a simulated network, disk and clock.

import server/scenarios { TestClient, anonymous, as_user, kill, start }

fn with_server(scene: fn()) {
  scenarios.run(main, settings: ["ADMIN_NAME=root", "ADMIN_PASSWORD=root password"], scene)
}

fn log_in(name: Str) -> TestClient {
  as_user(name)
    .with_login(anonymous().post("/login", "name={name}&password={name}+password", :form))
}

// Schools

const gulu = `{"name":"Gulu Primary","minimums":[{"subject":"maths","items":1}]}`

test "a school is saved, replaced, and outlasts a crash" with scenarios {
  with_server(() => {
    admin = log_in("root")
    expect admin.get("/schools/gulu").status() == 404
    expect admin.put("/schools/gulu", `{"name":"Gulu"}`).status() == 201
    expect admin.put("/schools/gulu", gulu).status() == 200

    kill()
    start([])
    expect admin.get("/schools/gulu").body == gulu
    expect anonymous().get("/schools/gulu").status() == 401
  })
}

test "a school's minimums are positive, and name each subject once" with scenarios {
  with_server(() => {
    admin = log_in("root")
    expect admin.put("/schools/gulu", gulu.replace(":1", ":0")).status() == 400
    expect admin.put("/schools/gulu", gulu.replace("maths", "Maths")).status() == 400
    twice = gulu.replace("]", `,{"subject":"maths","items":2}]`)
    expect admin.put("/schools/gulu", twice).status() == 400
  })
}
