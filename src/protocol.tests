test "a balance's requests are parsed" {
  sent = Backup { source: ReleaseName { model: "MX5", version: "1.4" }, memory: [0xca, 0x01] }
  expect parse_balance_request("MEMORY abc MX5 1.4 Ca01") == :update("abc", :change(:memory(sent)))
  expect parse_balance_request("BLOCK abc 12") == :update("abc", :query(:block(12)))
  expect parse_balance_request("READBACK abc 01 02")
    == :update("abc", :change(:read_back(ReadBack { digest: [1], memory: [2] })))
}

test "a malformed request is refused" {
  line = each(
    "",
    "status",
    "STATUS now",
    "ERASE abc",
    "ERASE abc 123",
    "ERASE abc zz",
    "BLOCK abc +1",
    "BLOCK abc 99999999999999999999",
    "IMAGE a/b",
    "IMAGE {"a".repeat(65)}",
  )
  expect parse_balance_request(line) fails :syntax
}

expect parse_sign_in([0xff, 0xfe]) fails :syntax
expect parse_technician_request("ERASE abc 00") fails :syntax
expect parse_balance_request("BACKUP B1002 abc") fails :syntax
