import json
import server/scenarios { anonymous, as_user, wait }
import ./scenes { mailed_code, post_login, post_sign_up, with_server }

with scenarios

test "the chair logs in with the password from the settings, and no other" {
  with_server(() => {
    expect post_login("chair@workshop.org").text_at("token") != ""
    expect post_login("chair@workshop.org", "another password").status() == 401
  })
}

test "a new password in the settings does nothing, and a new address adds a second chair" {
  with_server(() => {
    _ = scenes.three_eager_of_four()
    scenarios.start(["CHAIR_PASSWORD=another password"])
    expect post_login("chair@workshop.org").status() == 200
    expect post_login("chair@workshop.org", "another password").status() == 401

    scenarios.start(["CHAIR_PASSWORD={scenes.password}", "CHAIR_EMAIL=co@workshop.org"])
    for email in ["chair@workshop.org", "co@workshop.org"] {
      expect as_user(email).with_login(post_login(email)).get("/assignments").status() == 200
    }
  })
}

test "signing up takes a code that was mailed to that address within the hour" {
  with_server(() => {
    code = mailed_code("ann@mit.edu")
    expect post_sign_up("bo@mit.edu", code).status() == 403
    expect post_sign_up("ann@mit.edu", "aaaa-bbbb-cccc").status() == 403
    expect post_login("ann@mit.edu").status() == 401

    wait(61m)
    expect post_sign_up("ann@mit.edu", code).status() == 403
    expect post_sign_up("ann@mit.edu", mailed_code("ann@mit.edu")).status() == 201
    expect post_login("ann@mit.edu").status() == 200
  })
}

test "an address has one account whatever its case, and only its owner learns that" {
  with_server(() => {
    _ = scenes.sign_up("ann@mit.edu")
    expect post_sign_up("Ann@MIT.edu", "aaaa-bbbb-cccc").status() == 403
    expect post_sign_up("Ann@MIT.edu", mailed_code("Ann@MIT.edu")).status() == 409
  })
}

test "logging out ends the session" {
  with_server(() => {
    ann = scenes.sign_up("ann@mit.edu")
    expect ann.post("/logout", "").status() == 204
    expect ann.post("/logout", "").status() == 401
  })
}

test "a mailed code replaces a forgotten password" {
  with_server(() => {
    _ = scenes.sign_up("ann@mit.edu")
    code = mailed_code("ann@mit.edu", "/reset-codes")
    reset = json.object().put("code", code).put("password", "a new password").finish()
    expect anonymous().post("/reset", reset).status() == 204
    expect post_login("ann@mit.edu").status() == 401
    expect post_login("ann@mit.edu", "a new password").status() == 200
  })
}
