// Adding and listing accounts.
import json
import server/scenarios { anonymous }
import ./helpers/server { add_manager, admin, behind_its_back, with_server, with_token }
import ./helpers/test_pool { add_pool }
import /src/main

with main

test "only staff list the accounts, in order and a page at a time" {
  with_server(() => {
    ann = add_manager("Ann")
    expect admin().post("/accounts", `{"name":"Bob","role":"staff"}`).int_at("id") == 3
    bob = with_token("Bob", admin().post("/accounts/3/token", "").text_at("token"))
    expect bob.post("/accounts", `{"name":"Cy","role":"manager"}`).status() == 201

    accounts = [
      `{"id":1,"name":"admin","role":"staff"}`,
      `{"id":2,"name":"Ann","role":"manager"}`,
      `{"id":3,"name":"Bob","role":"staff"}`,
      `{"id":4,"name":"Cy","role":"manager"}`,
    ]

    for staff in [bob, admin()] {
      expect staff.get("/accounts").body == "\{\"items\":[{accounts.join(",")}]}"
      first = staff.get("/accounts?limit=3")
      expect first.json_at("items") == "[{accounts[..3].join(",")}]"
      expect staff.get("/accounts?limit=3&after={first.text_at("next")}").body
        == "\{\"items\":[{accounts[3]}]}"
    }

    expect ann.get("/accounts").status() == 403
    expect anonymous().get("/accounts").status() == 401
  })
}

test "no page of accounts depends on a token or on a manager's pools" {
  with_server(() => {
    for name in ["ann", "bo"] {
      _ = admin().post("/accounts", json.object().put("name", name).put("role", "manager").finish())
    }

    // The shorter page ends at Ann, so its `next` is made from her row.
    paths = ["/accounts", "/accounts?limit=2"]
    before = paths.map(path => admin().get(path).body)
    for _ in 0..2 {
      pool = add_pool(with_token("ann", admin().post("/accounts/2/token", "").text_at("token")))
      expect pool.transfer(pool.add_depot("Leeds", 40), pool.add_carrier("Swift"), 5).status()
        == 201
      expect paths.map(path => admin().get(path).body) == before
    }
  })
}

test "an account is listed even if its name would now be refused" {
  with_server(() => {
    behind_its_back("insert into account (name, role) values (' ', 'staff')")
    expect admin().get("/accounts").json_at("items.1") == `{"id":2,"name":" ","role":"staff"}`
  })
}
