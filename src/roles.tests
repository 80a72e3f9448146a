import system { FakeEnv }

fn env_with(buyers: Str, merchandisers: Str) -> FakeEnv {
  var env = FakeEnv.new()
  env.vars["BUYER_TOKENS"] = buyers
  env.vars["MERCHANDISER_TOKENS"] = merchandisers
  env
}

test "a buyer can't be given a merchandiser's token" {
  merchandisers = "mona:token-of-the-merchandiser"
  with Env = env_with("badr:token-of-the-buyer", merchandisers) {
    expect tokens_from_env() succeeds
  }

  with Env = env_with("badr:token-of-the-merchandiser", merchandisers) {
    expect tokens_from_env() fails _
  }
}
