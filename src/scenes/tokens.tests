// Issuing tokens, and replacing them.
import tasks
import server/scenarios { Reply, TestClient, anonymous, wait }
import ./helpers/server {
  add_account, add_manager, admin, new_token, refusal_of, with_server, with_token,
}
import ./helpers/test_pool { add_fresh_pool }
import ./helpers/writes { every_write, saved_rows, set_up_for_every_write }
import /src/main { admin_token }

with main

test "only staff hand out tokens, and a new token ends the last one" {
  with_server(() => {
    ann = add_manager("ann")
    expect ann.post("/pools", `{"name":"North"}`).status() == 201
    expect anonymous().post("/pools", `{"name":"North"}`).status() == 401
    expect ann.post("/accounts/2/token", "").status() == 403
    expect admin().post("/accounts/2/token", "").status() == 201
    expect ann.post("/pools", `{"name":"South"}`).status() == 401
  })
}

test "of all the tokens that an account has had, just the latest works" {
  with_server(() => {
    expect admin().post("/accounts", `{"name":"ann","role":"manager"}`).int_at("id") == 2
    expect admin().post("/accounts", `{"name":"bo","role":"staff"}`).int_at("id") == 3

    var tokens: List<List<Text>> = [[admin_token], [], []]
    for id in [each(1..=3), each(1..=3), each(1..=3)] {
      reply = admin().post("/accounts/{id}/token", "")
      if reply.status() == 201 { tokens[id - 1].push(reply.text_at("token")) }

      for had in tokens {
        for i, token in had {
          status = with_token("holder", token).get("/pools").status()
          expect status == if i == had.size - 1 { 200 } else { 401 }
        }
      }
    }
  })
}

test "the admin can't be given a token that ADMIN_TOKEN doesn't control" {
  with_server(() => {
    refusal = admin().post("/accounts/1/token", "")
    expect refusal_of(refusal) == "409 token_is_a_setting"
  })
}

// ## Tokens that are replaced during a write

fn works(client: TestClient) -> Bool { client.get("/pools").status() == 200 }

// The admin replaces the account's token while the body of its `write` is still arriving. Returns
// the write's reply, and a client with the new token.
fn replace_during(
  id: Int,
  old_one: TestClient,
  write: fn(TestClient) -> Reply,
) -> (Reply, TestClient) {
  tasks.all(
    () => write(old_one.with_slow_body(500ms)),
    () => {
      wait(100ms)
      new_token(id)
    },
  )
}

test "a token that's replaced during its request gets no token, and adds no account" {
  with_server(() => {
    (ann, sam, _) = (add_manager("Ann"), add_account("Sam", :staff), add_account("Tess", :staff))
    (path, body) = each(
      ("/accounts/3/token", `{}`),
      ("/accounts/2/token", `{}`),
      ("/accounts", `{"name":"Mole","role":"staff"}`),
    )

    (reply, new_sam) = replace_during(3, sam, slow => slow.post(path, body))
    expect reply.status() == 401 and reply.body == sam.get("/pools").body
    expect works(new_sam) and works(ann) and admin().get("/accounts").int_at("items.size") == 4
  })
}

test "a transfer whose token is replaced during it isn't saved, and doesn't use up its key" {
  with_server(() => {
    var pool = add_fresh_pool(add_manager("Ann"))
    (reply, new_ann) = replace_during(2, pool.manager, slow => {
      pool.called_by(slow).with_key("k").transfer(1, 3, 10)
    })

    pool.manager = new_ann
    expect reply.status() == 401 and pool.transfers() == [] and pool.revision() == 3
    expect pool.with_key("k").transfer(1, 3, 10).status() == 201 and pool.revision() == 4
  })
}

test "no kind of write is saved if its token is replaced before its body has arrived" {
  with_server(() => {
    var sam = set_up_for_every_write()
    before = saved_rows()
    for (method, path, body) in every_write {
      (reply, new_sam) = replace_during(3, sam, slow => slow.call(method, path, body))
      expect reply.status() == 401 and saved_rows() == before
      sam = new_sam
    }
  })
}

test "any write that races its token's replacement is saved before that's answered, or gets 401" {
  set_time_limit(5m)
  with_server(() => {
    sam = set_up_for_every_write()
    (method, path, body) = every_write[each(0..every_write.size)]
    before = saved_rows()
    (reply, when_answered) = simulate(only: [], () => {
      tasks.all(
        () => sam.call(method, path, body),
        () => {
          _ = new_token(3)
          saved_rows()
        },
      )
    })

    expect saved_rows() == when_answered
    expect if when_answered == before { reply.status() == 401 } else { reply.status() is 200 | 201 }
  })
}

test "of two staff who replace each other's tokens at once, just one does" {
  set_time_limit(5m)
  with_server(() => {
    staff = [add_account("Sam", :staff), add_account("Tess", :staff)]
    replies = simulate(only: [], () => {
      tasks.map_index(2, i => staff[i].with_slow_body(500ms).post("/accounts/{3 - i}/token", `{}`))
    })

    expect replies.map(reply => reply.status()).sorted() == [201, 401]
    for i, reply in replies {
      expect works(staff[i]) == (reply.status() == 201)
      if reply.status() == 201 { expect works(with_token("loser", reply.text_at("token"))) }
    }
  })
}
