// These tests run the real server.
import keys
import server/scenarios { anonymous }
import ./scenes { admin, hire, song_body, with_server }

with scenarios
with Keys, keys.KeyChecks = scenes.fake_keys()

test "only an admin hands out tokens, and a new token ends the last one" {
  with_server(() => {
    bisi = hire("bisi", :librarian)
    expect bisi.post("/accounts/2/token", "").status() == 403
    expect admin().post("/accounts/2/token", "").status() == 201
    expect bisi.post("/songs", song_body("Jailer", ["Asa"])).status() == 401
  })
}

test "a token for the first account is a second way in, and doesn't end ADMIN_TOKEN" {
  with_server(() => {
    token = admin().post("/accounts/1/token", "").text_at("token")
    second = anonymous().with_header("authorization", "Bearer {token}")
    expect second.post("/accounts/1/token", "").status() == 201
    expect second.get("/policy").status() == 401 and admin().get("/policy").status() == 200
  })
}

test "an admin lists the accounts in pages, with nothing of their tokens" {
  with_server(() => {
    staff = [hire("Breakfast", :producer), hire("Library", :librarian)]
    accounts = [
      `{"id":1,"name":"admin","role":"admin"}`,
      `{"id":2,"name":"Breakfast","role":"producer"}`,
      `{"id":3,"name":"Library","role":"librarian"}`,
    ]

    // A row that's updated moves in the table, but not in the list.
    _ = admin().post("/accounts/1/token", "")
    expect admin().get("/accounts").body == "\{\"items\":[{accounts.join(",")}]\}"

    page = admin().get("/accounts?limit=2")
    expect page.json_at("items") == "[{accounts[0]},{accounts[1]}]"
    expect admin().get("/accounts?after={page.text_at("next")}").json_at("items")
      == "[{accounts[2]}]"
    for client in staff { expect client.get("/accounts").status() == 403 }
  })
}
