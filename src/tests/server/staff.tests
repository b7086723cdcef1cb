// Accounts, sessions and admins.

import server/scenarios { anonymous, checkpoint, kill, send_sigterm, start }
import /src/main { with_server }
import ./bodies { gulu }
import ./calls { hire, log_in, new_account }

test "only an admin adds and removes staff, and removal ends their session" with scenarios {
  with_server(() => {
    admin = log_in("root")
    coordinator = hire(admin, "okello", "coordinator")
    expect coordinator.post("/staff", new_account("amina", "curator")).status() == 403
    expect admin.post("/staff", new_account("amina", "admin")).status() == 400
    expect admin.post("/staff", new_account("okello", "curator")).status() == 409

    id = admin.post("/staff", new_account("amina", "curator")).text_at("id")
    curator = log_in("amina")
    expect admin.get("/staff").int_at("staff.size") == 3
    expect curator.put("/schools/gulu", gulu).status() == 403
    expect coordinator.delete("/staff/{id}").status() == 403
    expect admin.delete("/staff/{id}").status() == 204
    expect curator.get("/schools/gulu").status() == 401
  })
}

test "staff replace the password that they were given" with scenarios {
  with_server(() => {
    technician = hire(log_in("root"), "tendo", "technician")
    change = `{"old_password":"tendo password","password":"known only to me"}`
    expect technician.post("/password", change).status() == 200
    expect anonymous().post("/login", "name=tendo&password=tendo+password", :form).status() == 401
    expect anonymous().post("/login", "name=tendo&password=known+only+to+me", :form).status() == 200
  })
}

test "logging out ends just that session, even after a restart" with scenarios {
  with_server(() => {
    first = hire(log_in("root"), "tendo", "technician")
    second = log_in("tendo")
    expect first.post("/logout", "").status() == 204

    kill()
    start([])
    expect first.get("/schools").status() == 401 and second.get("/schools").status() == 200
    expect anonymous().get("/healthz").status() == 200
  })
}

fn login_status(name: Str) -> Int {
  anonymous().post("/login", "name={name}&password={name}+password", :form).status()
}

fn start_with_admin(name: Str, removing: Str) {
  start(["ADMIN_NAME={name}", "ADMIN_PASSWORD={name} password", "REMOVE_ADMIN={removing}"])
}

test "REMOVE_ADMIN removes an admin for good, once a new one has been added" with scenarios {
  with_server(() => {
    root = log_in("root")
    _ = hire(root, "tendo", "technician")
    for _ in 0..2 {
      start_with_admin("grace", removing: "root")
      expect root.get("/schools").status() == 401 and login_status("root") == 401
      staff = log_in("grace").get("/staff")
      expect staff.int_at("staff.size") == 2 and not staff.contains("root")
    }

    // The old settings don't bring them back.
    start_with_admin("root", removing: "")
    expect login_status("root") == 401
  })
}

test "REMOVE_ADMIN finds a name as a login does" with scenarios {
  with_server(() => {
    start_with_admin("ann@example.com", removing: "ROOT")
    expect login_status("root") == 401 and login_status("ann@example.com") == 200
    start_with_admin("grace", removing: "ann@example.com")
    expect login_status("ann@example.com") == 401
  })
}

test "the server fails to start, and removes nobody, if no admin would remain" with scenarios {
  with_server(() => {
    root = log_in("root")
    _ = hire(root, "okello", "coordinator")
    send_sigterm()

    // Neither of these adds an admin, since the name is taken.
    since = checkpoint()
    start_with_admin(each("root", "okello"), removing: "root")
    expect since.exit_codes() == [2] and since.was_logged("only admin")

    start_with_admin("root", removing: "")
    expect root.get("/staff").status() == 200 and login_status("root") == 200
  })
}

test "REMOVE_ADMIN only warns of a name that isn't an admin's" with scenarios {
  with_server(() => {
    technician = hire(log_in("root"), "tendo", "technician")
    since = checkpoint()
    start_with_admin("root", removing: each("tendo", "stranger"))
    expect since.was_logged("warning: REMOVE_ADMIN")
    expect technician.get("/schools").status() == 200 and login_status("tendo") == 200
    expect log_in("root").get("/staff").int_at("staff.size") == 2
  })
}

test "no route removes an admin" with scenarios {
  with_server(() => {
    start_with_admin("grace", removing: "")
    grace = log_in("grace")
    staff = grace.get("/staff")
    for at in 0..2 {
      expect grace.delete("/staff/{staff.text_at("staff.{at}.id")}").status() == 403
    }
  })
}
