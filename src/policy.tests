// These tests run the real server.
import keys
import server/scenarios
import ./scenes { admin, hire, policy_body, with_server }

with scenarios
with Keys, keys.KeyChecks = scenes.fake_keys()

test "only an admin replaces the policy, and anyone who is signed in reads it" {
  with_server(() => {
    bisi = hire("bisi", :librarian)
    expect bisi.get("/policy").body == policy_body()
    expect bisi.put("/policy", policy_body(local_percent: 0)).status() == 403

    for body in [
      policy_body(30, 120, overlap: 2, window: 60, local_percent: 50, languages: [("hausa", 100)]),
      policy_body(local_percent: 80, languages: [("igbo", 25)]),
    ] {
      expect admin().put("/policy", body).status() == 204
      expect bisi.get("/policy").body == body
    }
  })
}

test "targets that can't be met are refused" {
  with_server(() => {
    for body in [
      policy_body(local_percent: 101),
      policy_body(languages: [("hausa", -1)]),
      policy_body(languages: [("Hausa", 10)]),
      policy_body(languages: [("hausa", 50), ("igbo", 51)]),
    ] {
      expect admin().put("/policy", body).status() == 400
    }
  })
}
