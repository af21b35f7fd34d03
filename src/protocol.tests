test "a balance's requests are parsed" {
  sent = Backup { source: ReleaseName { model: "MX5", version: "1.4" }, memory: [0xca, 0x01] }
  expect parse_balance_request("MEMORY abc MX5 1.4 Ca01") == :update("abc", :change(:memory(sent)))
  expect parse_balance_request("BLOCK abc 12") == :update("abc", :query(:block(12)))
  expect parse_balance_request("READBACK abc 01 02")
    == :update("abc", :change(:read_back(ReadBack { digest: [1], memory: [2] })))
}

test "a malformed request is refused" {
  line = each(
    "",
    "status",
    "STATUS now",
    "ERASE abc",
    "ERASE abc 123",
    "ERASE abc zz",
    "BLOCK abc +1",
    "BLOCK abc 99999999999999999999",
    "IMAGE a/b",
    "IMAGE {"a".repeat(65)}",
  )
  expect parse_balance_request(line) fails :syntax
}

expect parse_sign_in([0xff, 0xfe]) fails :syntax
expect parse_technician_request("ERASE abc 00") fails :syntax
expect parse_balance_request("BACKUP B1002 abc") fails :syntax

test "a choice is `drop` or a count, however large" {
  words = "a=drop b=-9223372036854775808 c=18446744073709551615 d=18446744073709551616"
  expect parse_technician_request("APPROVE B1 abc {words} e=-{"9".repeat(50)}")
    == :approve(("B1", "abc"), [
      Pair { field: "a", choice: :drop },
      Pair { field: "b", choice: :count(-0x8000_0000_0000_0000) },
      Pair { field: "c", choice: :count(0xffff_ffff_ffff_ffff) },
      Pair { field: "d", choice: none },
      Pair { field: "e", choice: none },
    ])
}

test "each word of an approval has to be a name, `=` and a choice" {
  word =
    each("a", "a=", "=1", "a/b=1", "a=1=2", "a=-", "a=--1", "a=+1", "a=1.5", "a=none", "a=DROP")
  expect parse_technician_request("APPROVE B1 abc b=1 {word}") fails :syntax
}

expect parse_balance_request("APPROVE B1 abc a=1") fails :syntax
