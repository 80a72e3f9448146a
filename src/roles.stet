// Who is calling. Buyers upload stock lists, and merchandisers may do everything.
import settings
import server/auth
import server/config
import server/http

pub const buyer = 0
pub const merchandiser = 1

pub type Tokens { buyers: config.Tokens, merchandisers: config.Tokens }

pub fn tokens_from_env() -> Tokens {
  buyers = config.tokens_from_env("BUYER_TOKENS")
  merchandisers = config.tokens_from_env("MERCHANDISER_TOKENS")
  if buyers.overlaps(merchandisers) {
    fail settings.invalid("BUYER_TOKENS", "shares a token with MERCHANDISER_TOKENS")
  }

  Tokens { buyers, merchandisers }
}

pub fn Tokens.sign_in(self, request: http.SignInRequest) -> auth.SignIn<Text> {
  if auth.verify_token(request.bearer(), @merchandisers) is some(verified) {
    return auth.by_proof(verified, merchandiser)
  }

  auth.by_proof(auth.verify_token(request.bearer(), @buyers), buyer)
}
