// What the scenes share. A scene runs the real server beside an empty database, on a simulated
// network and clock.
import json
import server/db { Schema }
import server/scenarios { Reply, TestClient, anonymous, as_user }
import server/test_db
import ./database
import ./main

pub const password: Str = "a long password"

pub fn with_server(scene: fn()) {
  test_db.run(
    main.main,
    database.Migrations.steps,
    settings: ["CHAIR_EMAIL=chair@workshop.org", "CHAIR_PASSWORD={password}"],
    scene,
  )
}

pub fn post_login(email: Str, given: Str = password) -> Reply {
  anonymous().post("/login", json.object().put("email", email).put("password", given).finish())
}

pub fn log_in_chair() -> TestClient {
  as_user("chair").with_login(post_login("chair@workshop.org"))
}
