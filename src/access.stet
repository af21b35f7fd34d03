// Who may connect. Each balance has a token of its own, listed under its serial number.
import error
import net
import server/auth_throttle
import server/config
import ./names { Name }
import ./refusal { Refusal }

// `number` is the role's number in the file of tokens.
pub table Role | number: Int {
  balance      | 1
  technician   | 2
}

pub data SignIn { role: Role, name: Name, token: Str }

// Only `sign_in` can make one. A balance's name is its serial number.
pub check Caller { pub role: Role, pub name: Name }

pub type Roster { tokens: config.Tokens, roles: Map<Text, Role> }

pub fn load(file: Path) -> Roster {
  tokens = config.tokens_from_file(file)
  var roles = Map<Text, Role>()
  for role in Role.all {
    for name in tokens.names_with(role.number) {
      if roles.get_or_insert(name, role) != role {
        fail error.other("{file}: {name} has two roles")
      }
    }
  }

  for name in tokens.names() {
    if not roles.has(name) { fail error.other("{file}: {name} needs role 1 or 2") }
    if Name.of(name) is none { fail error.other("{file}: {name} isn't a valid name") }
  }

  Roster { tokens, roles }
}

// A balance gives its serial number as well as its token, so a token that was put on the wrong
// instrument is refused.
pub fn Roster.sign_in(self, socket: net.Conn, request: SignIn) -> Caller {
  claim if succeeds {
    @roles.get(result.name) == result.role
      and result.name == request.name
      and last auth_throttle.verify_token_text(_, request.token) returned :valid(name)
      and name == result.name
  }

  owner = match auth_throttle.verify_token_text(socket, request.token, @tokens) {
    :valid(name) => name
    :invalid => fail Refusal.denied
    :try_later => fail Refusal.down
  }

  if owner != request.name or @roles.get(owner) != request.role { fail Refusal.denied }
  Caller { role: request.role, name: request.name }
}
