// Says who is calling.
import server/auth
import server/http
import server/members
import server/members_sql

// Every member is a treasurer, and is named by their email address. Nobody signs up by themselves.
pub const accounts: members_sql.Accounts = members_sql.Accounts {
  options: members.Options { names: :emails },
}

// An admin is a treasurer who also decides who the others are.
pub const admin_role = 1

pub type Treasurer = http.SignedIn<Text>
pub type Admin = http.Staff<Text>

pub fn sign_in(request: http.SignInRequest) -> auth.SignIn<Text> {
  members_sql.identify_caller(request, accounts)
}
