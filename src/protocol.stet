// Parses the lines that clients send.
import codec
import ./access { SignIn }
import ./approval { Choice, Pair }
import ./names { Name, ReleaseName, Serial }
import ./numbers { Raw }
import ./refusal { Refusal }
import ./state { Backup, UpdateKey }
import ./steps { ReadBack }

pub type BalanceRequest = status | update(id: Text, request: UpdateRequest)

// A query only reads the saved data, so it doesn't wait for the disk.
pub type UpdateRequest = query(Query) | change(Change)

pub type Query = image | block(index: Size) | backup

pub type Change =
  | memory(Backup)
  | erase(memory: List<u8>)
  | read_back(ReadBack)
  | running(ReleaseName)

pub type TechnicianRequest =
  | order(serial: Serial, target: ReleaseName)
  | history(Serial)
  | account(UpdateKey)
  | backup(UpdateKey)
  | cancel(UpdateKey)
  | abandon(UpdateKey)
  | stopped
  | choices(UpdateKey)
  | approve(stopped: UpdateKey, pairs: List<Pair>)
  | recall(ReleaseName)

pub fn parse_sign_in(line: [u8]) -> SignIn {
  match words(line) {
    ["BALANCE", serial, token] => SignIn { role: :balance, name: name(serial), token }
    ["TECHNICIAN", person, token] => SignIn { role: :technician, name: name(person), token }
    else => fail Refusal.syntax
  }
}

pub fn parse_balance_request(line: [u8]) -> BalanceRequest {
  match words(line) {
    ["STATUS"] => :status
    ["MEMORY", id, model, version, hex] => {
      sent = Backup { source: release_name(model, version), memory: bytes(hex) }
      :update(name(id), :change(:memory(sent)))
    }
    ["BACKUP", id] => :update(name(id), :query(:backup))
    ["IMAGE", id] => :update(name(id), :query(:image))
    ["ERASE", id, hex] => :update(name(id), :change(:erase(bytes(hex))))
    ["BLOCK", id, index] => :update(name(id), :query(:block(number(index))))
    ["READBACK", id, digest, hex] => {
      found = ReadBack { digest: bytes(digest), memory: bytes(hex) }
      :update(name(id), :change(:read_back(found)))
    }
    ["RUNNING", id, model, version] =>
      :update(name(id), :change(:running(release_name(model, version))))
    else => fail Refusal.syntax
  }
}

pub fn parse_technician_request(line: [u8]) -> TechnicianRequest {
  request = words(line)
  match request {
    ["ORDER", serial, model, version] => :order(name(serial), release_name(model, version))
    ["HISTORY", serial] => :history(name(serial))
    ["ACCOUNT", serial, id] => :account((name(serial), name(id)))
    ["BACKUP", serial, id] => :backup((name(serial), name(id)))
    ["CANCEL", serial, id] => :cancel((name(serial), name(id)))
    ["ABANDON", serial, id] => :abandon((name(serial), name(id)))
    ["STOPPED"] => :stopped
    ["CHOICES", serial, id] => :choices((name(serial), name(id)))
    ["APPROVE", serial, id, _, ..] =>
      :approve((name(serial), name(id)), request[3..].map(word => pair(word)))
    ["RECALL", model, version] => :recall(release_name(model, version))
    else => fail Refusal.syntax
  }
}

fn words(line: [u8]) -> List<Str> {
  text = line.utf8() else fail Refusal.syntax
  text.words().list()
}

fn name(word: Str) -> Name { Name.of(word) else fail Refusal.syntax }

fn number(digits: Str) -> Size {
  parsed = digits.parse_digits(10) else fail Refusal.syntax
  Size.of(parsed) else fail Refusal.syntax
}

fn pair(word: Str) -> Pair {
  (field, rest) = word.cut('=')
  Pair { field: name(field), choice: choice(rest else fail Refusal.syntax) }
}

// A count that no type holds is still well formed, so it's refused later, as one that isn't
// offered.
fn choice(word: Str) -> Choice? {
  if word == "drop" { return :drop }

  digits = word.trim_prefix("-")
  if digits.is_empty() or not digits.bytes.all(c => c.is_digit()) { fail Refusal.syntax }

  count = i128.parse(word) catch _ { return none }
  :count(try Raw.of(count))
}

fn bytes(hex: Str) -> List<u8> { codec.from_hex(hex) else fail Refusal.syntax }

fn release_name(model: Str, version: Str) -> ReleaseName {
  ReleaseName { model: name(model), version: name(version) }
}
