// Says who is calling.
import keys
import server/auth
import server/config
import server/http
import server/members
import server/members_sql

// Every member is a treasurer, and is named by their email address. Nobody signs up by themselves.
pub const accounts: members_sql.Accounts = members_sql.Accounts {
  options: members.Options { names: :emails },
}

// An admin is a treasurer who also decides who the others are. Later admins have higher roles.
pub const admin_role = 1

pub type Treasurer = http.SignedIn<Text>
pub type Admin = http.Staff<Text>

// The payables system is a kind of caller of its own. It can only call routes that are added with
// these options, and treasurers can't call those.
pub type Payables = http.SignedIn<Text>
pub const for_payables: http.Options = http.Options { caller_kinds: ["payables"] }

pub fn payables_token() -> keys.Key {
  token = config.key("PAYABLES_TOKEN")
  if not keys.has_min_size(token, 16) {
    fail config.invalid("PAYABLES_TOKEN", "it's under 16 bytes, so it could be guessed")
  }

  token
}

pub fn sign_in(request: http.SignInRequest, token: keys.Key) -> auth.SignIn<Text> {
  proof = auth.verify_key("PAYABLES_TOKEN", request.bearer(), token) catch e {
    return auth.key_unavailable(e)
  }

  if proof is not none {
    return auth.restrict_to_routes_of_kind("payables", auth.by_proof(proof, 0))
  }

  members_sql.identify_caller(request, accounts)
}
