// Logging in and out, and what needs no account.
import server/scenarios { anonymous }
import ../main { with_server }
import ./site { log_in, open_site }

test "logging out ends only the token that it's sent with" with scenarios {
  with_server(() => {
    site = open_site()
    second = log_in("acme-fay")
    expect site.foreman.post("/logout", "").status() == 204
    expect site.foreman.get(site.path).status() == 401
    expect second.get(site.path).status() == 200
  })
}

test "the health check needs no token" with scenarios {
  with_server(() => expect anonymous().get("/healthz").status() == 200)
}
