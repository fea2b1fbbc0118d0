// A write refuses a query, or a null `revision`, since either would be ignored.
import server/scenarios { anonymous }
import ./helpers/server { add_manager, refusal_of, with_server }
import ./helpers/test_pool { add_fresh_pool, add_short_pool }
import ./helpers/writes { every_write, saved_rows, set_up_for_every_write }
import /src/main

with main

test "a run isn't opened, nor a movement confirmed, by a request that would be partly ignored" {
  with_server(() => {
    pool = add_fresh_pool(add_manager("Ann"))
    for pallets in [10, 60] { _ = pool.transfer(1, 3, pallets) }
    for revision in [4, 5] {
      reply = pool.post("runs?revision={revision}", `{}`)
      expect refusal_of(reply) == "400 unexpected_query"
    }

    expect pool.post("runs", `{"revision":null}`).status() == 400
    expect refusal_of(pool.post("runs", `{"revision":4}`)) == "409 stale_plan"
    expect pool.get("runs").body == `{"items":[]}`

    run = pool.open_run(`{"revision":5}`)
    expect run.trips() == ["Dart>Leeds 70"]
    replies = [
      pool.post("runs/1/movements/1/confirm?pallets=1", `{}`),
      pool.post(
        "transfers?exchanged_at=2026-12-01T09:00:00Z",
        `{"from_id":1,"to_id":3,"pallets":1}`,
      ),
      pool.manager.put("/pools/1/parties/1/stock?x", `{"stock":5}`),
    ]

    expect replies.all(reply => refusal_of(reply) == "400 unexpected_query")
    expect pool.run(run.id) == run and pool.stock(0) == 30 and pool.revision() == 5
  })
}

test "every write refuses any query and saves nothing, but takes a bare question mark" {
  with_server(() => {
    sam = set_up_for_every_write()
    (method, path, body) = every_write[each(0..every_write.size)]
    before = saved_rows()
    keyed = sam.with_header("idempotency-key", "k")
    for query in ["x", "revision=4", "limit=", "=", "&", "?", "%20", "%zz", "a=1&a=2"] {
      reply = keyed.call(method, "{path}?{query}", body)
      expect refusal_of(reply) == "400 unexpected_query"
      expect saved_rows() == before
    }

    expect keyed.call(method, "{path}?", body).status() is 200 | 201
    expect refusal_of(keyed.call(method, "{path}?x", body)) == "400 unexpected_query"
  })
}

test "a run is opened unchecked only if its revision is left out" {
  with_server(() => {
    pool = add_short_pool(add_manager("Ann"))
    for revision in ["null", `""`, `"7"`, "false", "[]", `{}`, "7.5"] {
      expect pool.post("runs", "\{\"revision\":{revision}}").status() == 400
    }

    expect pool.open_run(`{}`).id == 1
  })
}

test "a query doesn't hide who may call a write, or whether there is one, and a read ignores it" {
  with_server(() => {
    ann = add_manager("Ann")
    expect anonymous().post("/pools?x", `{"name":"North"}`).status() == 401
    expect ann.post("/accounts/2/token?x", `{}`).status() == 403
    expect ann.post("/nothing?x", `{}`).status() == 404
      and ann.put("/pools?x", `{}`).status() == 405
    expect refusal_of(ann.post("/pools/9/runs?x", "not JSON")) == "400 unexpected_query"
    expect ann.get("/pools?x").body == `{"items":[]}`
  })
}
