// The studio key.
import server/scenarios { anonymous, start }
import ../main { with_server }
import ./clients {
  add_voter, close, create_wedding, details, landscapes, list_photos, mark, pages_in, sign_up,
}

const studio_key = "0123456789abcdef"

test "once a studio key is set, creating a wedding needs it, and nothing else does" with scenarios {
  with_server(() => {
    pat = sign_up("pat")
    (wedding, body) = (create_wedding(pat), details("Di and Ed", 4))
    start(["STUDIO_KEY={studio_key}"])
    for caller in [pat, pat.with_header("studio-key", "0123456789abcde")] {
      reply = caller.post("/weddings", body)
      expect reply.status() == 403 and reply.text_at("error") == "not_allowed"
    }

    expect pat.get("/weddings").int_at("weddings.size") == 1
    expect pat.with_header("studio-key", studio_key).post("/weddings", body).status() == 201

    expect list_photos(pat, wedding, landscapes("a")).status() == 200
    cy = add_voter(pat, wedding, "cy", "relative")
    expect mark(cy, wedding, `"a":"favorite"`).status() == 204
    expect pages_in(close(pat, wedding)) == "a"
  })
}

test "nothing but the exact key will do, whatever else the request has" with scenarios {
  with_server(settings: ["STUDIO_KEY={studio_key}"], () => {
    (pat, body) = (sign_up("pat").with_header("idempotency-key", "k"), details("Ann and Bo", 4))
    var wrong: List<Text> = [
      studio_key.upper_ascii(),
      "{studio_key}0",
      "{studio_key}, {studio_key}",
    ]
    for at in 0..studio_key.size {
      wrong.push(studio_key[..at])
      wrong.push("{studio_key[..at]}x{studio_key[at + 1..]}")
    }

    for key in wrong {
      expect pat.with_header("studio-key", key).post("/weddings", body).status() == 403
    }

    expect anonymous().with_header("studio-key", studio_key).post("/weddings", body).status() == 401
    expect anonymous().post("/weddings", body).status() == 401
    expect pat.post("/weddings", details("", 0)).status() == 403
    expect scenarios.stored_rows("weddings").is_empty()

    // A repeat needs it too.
    expect pat.with_header("studio-key", studio_key).post("/weddings", body).status() == 201
    expect pat.post("/weddings", body).status() == 403
    expect scenarios.stored_rows("weddings").size == 1
  })
}

test "the key is in no reply, log or stored data" with scenarios {
  with_server(autostart: false, () => {
    since = scenarios.checkpoint()
    start(["STUDIO_KEY={studio_key}"])
    pat = sign_up("pat").with_header("idempotency-key", "k")
    for (suffix, pages, status) in [("0", 4, 403), ("", 0, 400), ("", 4, 201), ("", 5, 409)] {
      sender = pat.with_header("studio-key", studio_key + suffix)
      reply = sender.post("/weddings", details("Ann and Bo", pages))
      expect reply.status() == status and not reply.contains(studio_key)
    }

    expect since.places_reached(studio_key) == [] and not since.output().contains(studio_key)
    expect scenarios.count_writes_containing(studio_key) == 0
  })
}

test "with no key set, the header is ignored" with scenarios {
  with_server(() => {
    pat = sign_up("pat").with_header("studio-key", each("", "anything"))
    expect pat.post("/weddings", details("Ann and Bo", 4)).status() == 201
  })
}

test "the server doesn't start with a key of under 16 characters" with scenarios {
  key = each("short", "", "0123456789abcde", "ééééééééééééééé")
  with_server(autostart: false, () => {
    ended = scenarios.run_command("STUDIO_KEY={key}")
    expect ended.exit_code == 2 and ended.stderr.contains("STUDIO_KEY")
    expect key.is_empty() or not (ended.stdout + ended.stderr).contains(key)
  })
}
