// Who may sign in, and which files of tokens the server starts on.
import server/scenarios { write_bytes }
import ../harness/clients { Client, sign_in }
import ../harness/server { Files, refusal_at_startup, restart, with_server }
import ../samples

with scenarios

test "a token is good only for its own name and role" {
  with_server(() => {
    for first_line in [
      "TECHNICIAN ann guess",
      "TECHNICIAN B1001 example-token-of-B1001",
      "BALANCE ann example-token-of-ann",
      "BALANCE B1002 example-token-of-B1001",
    ] {
      reply = write_bytes(first_line, "{first_line}\nORDER B1001 MX5 2.0\n", 1s)
      expect reply.bytes() == "ERR denied\n"
      expect reply.is_closed()
    }
  })
}

test "only a technician can order an update" {
  with_server(() => {
    expect Client { connection: "stranger" }.send("ORDER B1001 MX5 2.0") == "ERR syntax"
    expect sign_in("B1001").send("ORDER B1001 MX5 2.0") == "ERR syntax"
  })
}

test "the server won't start if a token's role is unclear" {
  (line, complaint) = each(("B1001 2", "has two roles"), ("bo 3", "needs role 1 or 2"))
  with_server(() => {
    tokens = "{samples.tokens}{line} one-more-example-token\n"
    expect refusal_at_startup(Files { tokens }).contains(complaint)
  })
}

test "the server won't start with a role that doesn't exist, even beside the name's good line" {
  (name, role) = each(("ann", 0), ("B1001", 3))
  line = "{name} {role} retired-token-of-{name}\n"
  tokens = each(line + samples.tokens, "{samples.tokens}{line}")
  with_server(() => {
    complaint = refusal_at_startup(Files { tokens })
    expect complaint.contains("{name} needs role 1 or 2") and not complaint.contains("token-of")
  })
}

test "a name may have several tokens in its one role" {
  with_server(Files { tokens: "{samples.tokens}ann 2 second-example-token-of-ann\n" }, () => {
    _ = sign_in("ann")
    expect Client { connection: "second" }.send("TECHNICIAN ann second-example-token-of-ann")
      == "OK"
  })
}

type Owner = ann | bo | cy
type RoleNumber = Int where 0 <= it <= 1 << 30

// Roles 1 and 2 have cases of their own, so that most drawn files are good ones.
type ListedRole = balance | technician | other(RoleNumber)
type Spelling = plain | hashed | padded | commented_out

data TokenLine { owner: Owner, role: ListedRole, spelling: Spelling }
type TokenLines = List<TokenLine> where 1 <= it.size <= 4

fn TokenLine.number(self) -> Int {
  match @role {
    :balance => 1
    :technician => 2
    :other(number) => number
  }
}

fn TokenLine.written(self, token: Str) -> Text {
  match @spelling {
    :plain => "{@owner.name} {@number()} {token}\n"
    :hashed => "{@owner.name} {@number()} sha256:{samples.digest_of(token)}\n"
    :padded => "\n \t{@owner.name}\t00{@number()}  {token} \r\n"
    :commented_out => " #{@owner.name} {@number()} {token}\n"
  }
}

test "the server starts just if each name has one real role, and a token has only its line's" (
  lines: TokenLines,
  has_byte_order_mark: Bool,
) {
  set_time_limit(120s)
  var file = if has_byte_order_mark { "\u{feff}" } else { "" }
  for at, line in lines { file.add(line.written("example-token-number-{at}")) }

  live = lines.filter(line => line.spelling is not :commented_out)
  is_good = live.all(line => {
    line.number() is 1 | 2
      and live.all(other => other.owner != line.owner or other.number() == line.number())
  })

  with_server(() => {
    if not is_good {
      expect not refusal_at_startup(Files { tokens: file }).contains("example-token")
      return
    }

    restart(Files { tokens: file })
    for at, line in lines {
      for (word, number) in [("BALANCE", 1), ("TECHNICIAN", 2)] {
        request = "{word} {line.owner.name} example-token-number-{at}"
        is_own = line.spelling is not :commented_out and line.number() == number
        expect Client { connection: request }.send(request)
          == if is_own { "OK" } else { "ERR denied" }
      }
    }
  })
}
