// Accounts, and creating, changing and deleting weddings.
import server/scenarios { anonymous, day, kill, start, wait }
import ../main { with_server }
import ./clients { create_wedding, details, sign_up }

test "an old session needs the password to delete the account" with scenarios {
  with_server(() => {
    ann = sign_up("ann")
    wait(day)
    expect ann.delete("/me").status() == 403
    expect ann.call("DELETE", "/me", `{"password":"ann password"}`).status() == 204
  })
}

test "a wedding is saved once for each idempotency key, even across a crash" with scenarios {
  with_server(() => {
    pat = sign_up("pat").with_header("idempotency-key", "k")
    id = pat.post("/weddings", details("Ann and Bo", 4)).text_at("id")
    kill()
    start([])
    expect pat.post("/weddings", details("Ann and Bo", 4)).text_at("id") == id
  })
}

test "a wedding needs an account, a title and 1 to 200 pages" with scenarios {
  with_server(() => {
    pat = sign_up("pat")
    expect anonymous().post("/weddings", details("Ann and Bo", 4)).status() == 401
    expect pat.post("/weddings", details(" ", 4)).status() == 400
    for (pages, status) in [(0, 400), (1, 201), (200, 201), (201, 400)] {
      expect pat.post("/weddings", details("Ann and Bo", pages)).status() == status
    }
  })
}

test "a photographer lists, changes and deletes her own weddings, and nobody else's"
    with scenarios {
  with_server(() => {
    (pat, eve) = (sign_up("pat"), sign_up("eve"))
    wedding = create_wedding(pat)
    expect eve.get("/weddings").int_at("weddings.size") == 0
    expect eve.get(wedding).status() == 404
    expect eve.put(wedding, details("Mine", 8)).status() == 404
    expect eve.delete(wedding).status() == 404

    expect pat.put(wedding, details("Ann and Bo", 8)).status() == 200
    expect pat.get(wedding).int_at("page_count") == 8
    expect pat.get("/weddings").text_at("weddings.0.title") == "Ann and Bo"
    expect pat.delete(wedding).status() == 204
    expect pat.get(wedding).status() == 404
  })
}
