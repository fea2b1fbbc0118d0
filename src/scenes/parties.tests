// Adding pools and parties, and the names that they and accounts may have.
import json
import tasks
import ./helpers/server { add_manager, admin, refusal_of, with_server }
import ./helpers/test_pool { add_fresh_pool, add_pool }
import /src/main

with main

test "a pool lists its depots and carriers, and only to its manager" {
  with_server(() => {
    (pool, bo) = (add_pool(add_manager("ann")), add_manager("bo"))
    (leeds, swift) = (pool.add_depot("Leeds", 40), pool.add_carrier("Swift"))

    listed = pool.get("parties")
    expect listed.int_at("items.0.id") == leeds and listed.text_at("items.0.kind") == "depot"
    expect listed.int_at("items.0.stock") == 40
    expect listed.json_at("items.1")
      == `{"id":2,"name":"Swift","kind":"carrier","balance":0,"retired":false}`
    expect swift == 2 and listed.int_at("items.size") == 2

    expect pool.manager.get("/pools").int_at("items.size") == 1
    expect bo.get("/pools").int_at("items.size") == 0
    expect bo.get("{pool.path}/parties").status() == 404
    expect bo.post("{pool.path}/parties", `{"name":"Rogue","kind":"carrier"}`).status() == 404
  })
}

test "only a depot has a stock, and it can't be negative" {
  with_server(() => {
    pool = add_pool(add_manager("ann"))
    expect pool.post("parties", `{"name":"Leeds","kind":"depot"}`).status() == 400
    expect pool.post("parties", `{"name":"Leeds","kind":"depot","stock":-1}`).status() == 400
    expect pool.post("parties", `{"name":"Swift","kind":"carrier","stock":0}`).status() == 400
    expect pool.get("parties").int_at("items.size") == 0
  })
}

// ## Names

test "a pool needs a name" {
  with_server(() => {
    ann = add_manager("ann")
    expect ann.post("/pools", `{"name":"North"}`).text_at("name") == "North"
    for body in [`{}`, `{"name":""}`, `{"name":"  "}`, `{"name":"a\nb"}`, `{"name":"a\u0000"}`] {
      expect ann.post("/pools", body).status() == 400
    }
  })
}

test "an account's name keeps the same rule as a pool's" {
  with_server(() => {
    for name in ["  ", "a\nb", "\u{1b}[2J"] {
      body = json.object().put("name", name).put("role", "manager").finish()
      expect admin().post("/accounts", body).status() == 400
    }
  })
}

test "when one name is added to a pool twice at once, only one is kept" {
  with_server(() => {
    pool = add_pool(add_manager("ann"))
    bodies = [`{"name":"Swift","kind":"carrier"}`, `{"name":" SWIFT","kind":"carrier"}`]
    statuses = tasks.map_index(2, i => pool.post("parties", bodies[i]).status())
    expect statuses.sorted() == [201, 409]
    expect add_pool(pool.manager, "South").post("parties", bodies[0]).status() == 201
  })
}

test "a name can't be invisible, or pass for another by what's invisible in it" {
  with_server(() => {
    pool = add_pool(add_manager("ann"))
    _ = pool.add_carrier("Leeds Hub")
    tried: List<(Text, Int)> = [
      ("Leeds Hub\u{200b}", 409),
      ("Leeds\u{a0}Hub", 409),
      ("Leeds  Hub", 409),
      ("\u{200b}", 400),
      ("\u{202e}buH sdeeL", 400),  // It's shown from right to left.
      ("Leeds Hub\u{7f}", 400),
      ("LeedsHub", 201),
      ("حمل\u{200c}ونقل", 201),  // Persian needs this invisible character.
    ]

    for (name, status) in tried {
      body = json.object().put("name", name).put("kind", "carrier").finish()
      expect pool.post("parties", body).status() == status
    }
  })
}

test "a firm isn't added again in Turkish capitals, or with a blank Braille pattern" {
  with_server(() => {
    pool = add_fresh_pool(add_manager("Ann"))
    _ = pool.set_retired(3, true)
    for name in ["Işık Lojistik", "İpek", "Isik Lojistik"] { _ = pool.add_carrier(name) }
    for name in ["IŞIK LOJİSTİK", "ipek", "Işık\u{2800}Lojistik", "Leeds\u{2800}", "Dart\u{2800}"] {
      reply = pool.post("parties", json.object().put("name", name).put("kind", "carrier").finish())
      expect refusal_of(reply) == "409 name_taken"
    }

    expect pool.post("parties", `{"name":"\u2800","kind":"carrier"}`).status() == 400
    expect pool.manager.post("/pools", `{"name":"\u2800"}`).status() == 400
    expect admin().post("/accounts", `{"name":"\u2800","role":"manager"}`).status() == 400
  })
}
