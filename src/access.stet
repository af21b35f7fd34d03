// Who may connect. Each balance has a token of its own, listed under its serial number.
import error
import io
import net
import system
import server/auth_throttle
import server/config
import ./names { Name }
import ./refusal { Refusal }

// `number` is the role's number in the file of tokens.
pub table Role | number: Int {
  balance      | 1
  technician   | 2
}

pub data SignIn { role: Role, name: Name, token: Str }

// Only `sign_in` can make one. A balance's name is its serial number.
pub check Caller { pub role: Role, pub name: Name }

pub type Roster { tokens: config.Tokens, roles: Map<Text, Role> }

pub fn load(file: Path) -> Roster {
  bytes = io.read(file)
  tokens = with Fs = AlreadyRead { bytes } { config.tokens_from_file(file) }

  // `tokens` can't list the roles that it holds, so they come from the lines that it accepted.
  var roles = Map<Text, Role>()
  for line in bytes.utf8_lossy().trim_prefix("\u{feff}").lines() {
    [name, number, ..] = line.words().list() else continue
    if name.starts_with("#") { continue }

    role = Role.all.first_where(it => it.number == number.to_int())
      else fail error.other("{file}: {name} needs role 1 or 2")
    if roles.get_or_insert(name, role) != role { fail error.other("{file}: {name} has two roles") }
  }

  for name in tokens.names() {
    if Name.of(name) is none { fail error.other("{file}: {name} isn't a valid name") }
  }

  Roster { tokens, roles }
}

// Gives the library the same bytes. A second reading could differ, and would find a pipe empty.
type AlreadyRead { bytes: List<u8> }

AlreadyRead is Fs {
  fn read(self, _at: system.At, max_bytes: Int) -> Fs.read {
    if @bytes.size > max_bytes { :failed(:too_large) } else { :ok(@bytes) }
  }

  forward begin,
    write,
    list,
    list_with_stat,
    stat_path,
    prefetch,
    mkdir,
    mkdir_above,
    rename,
    remove
}

// A balance gives its serial number as well as its token, so a token that was put on the wrong
// instrument is refused.
pub fn Roster.sign_in(self, socket: net.Conn, request: SignIn) -> Caller {
  claim if succeeds {
    @roles.get(result.name) == result.role
      and result.name == request.name
      and last auth_throttle.verify_token_text(_, request.token) returned :valid(name)
      and name == result.name
  }

  owner = match auth_throttle.verify_token_text(socket, request.token, @tokens) {
    :valid(name) => name
    :invalid => fail Refusal.denied
    :try_later => fail Refusal.down
  }

  if owner != request.name or @roles.get(owner) != request.role { fail Refusal.denied }
  Caller { role: request.role, name: request.name }
}
