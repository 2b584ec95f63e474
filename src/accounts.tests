import server/scenarios
import ./scenes { post_login, with_server }

with scenarios

test "the chair logs in with the password from the settings, and no other" {
  with_server(() => {
    expect post_login("chair@workshop.org").text_at("token") != ""
    expect post_login("chair@workshop.org", "another password").status() == 401
  })
}
