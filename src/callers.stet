// Signing in, which finds the account that a request's token belongs to.
import json { Json }
import keys
import sql { Row }
import server/auth
import server/http
import ./access

// In order of rank, since the library knows a role by its number.
pub type Role = manager | staff
pub Role is Json
pub Role is Row

// The first migration adds this account, which is staff.
pub const admin_id = 1

// An account, and the hash of the token that it signed in with. The admin has no stored token.
pub type Bearer { pub readonly account_id: Int, pub readonly token_hash: [u8; 32]? }

fn Bearer.account(self) -> Text { "{@account_id}" }

data TokenOwner is Row { id: Int, role: Role }

// The admin's token is a setting. Every other is stored, as its hash.
pub fn sign_in(request: http.SignInRequest, admin_token: keys.Key) -> auth.SignIn<Bearer> {
  proof = auth.verify_key("ADMIN_TOKEN", request.bearer(), admin_token) catch e {
    return auth.key_unavailable(e)
  }

  if proof is not none {
    admin = Bearer { account_id: admin_id, token_hash: none }
    return auth.by_proof_lookup_with_id(proof, _ => :found(admin, Int(Role.staff)), Bearer.account)
  }

  auth.by_hash_with_id(request.bearer(), hash => {
    owner = access.account_with_token<TokenOwner>(hash) else return :unknown
    :found(Bearer { account_id: owner.id, token_hash: hash }, Int(owner.role))
  }, Bearer.account)
}
