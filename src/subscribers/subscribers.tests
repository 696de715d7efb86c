import windows/samples { revision }

fn complaint(file: Str) -> Text {
  _ = parse(file) catch e { return "{e}" }
  "none"
}

fn followers(file: Str, services: List<Line>) -> List<AddressKey> {
  published = Revision { ..revision("db", 1), services }
  parse(file).filter((_, subscriber) => subscriber.follows(published)).keys()
}

test "no list of services follows every window, and an empty one follows none" {
  file = `[{"address": "all@x.test"}, {"address": "no@x.test", "services": []},`
    + `{"address": "two@x.test", "services": ["api", "dns", "api"]}]`
  expect followers(file, ["billing", "dns"]) == ["all@x.test", "two@x.test"]
  expect followers(file, [each("API", "api ", "ap")]) == ["all@x.test"]
  expect followers(file, []) == ["all@x.test"]
}

test "an address is known in lower case, and keeps its spelling" {
  spelling = each("Ann@Example.COM", "ann@[IPv6:::1]")
  subscribers = parse(`[{"address": "` + spelling + `"}]`)
  expect subscribers.keys() == [spelling.lower_ascii()]
  expect subscribers.values()[0].address.as_str() == spelling
}

test "a mistake is named" {
  expect complaint(`[{"address": "cy@x.test"}, {"address": "CY@x.test", "services": []}]`)
    == `"cy@x.test" is listed more than once`
  expect complaint(`[{"address": "a@x.test,b@x.test"}]`)
    == `"a@x.test,b@x.test" isn't one email address`
  expect complaint(`[{"address": "cy@x.test", "servcies": []}]`).contains("servcies")
  expect complaint(`[{"address": "cy@x.test", "services": null}]`).contains("services")
  expect complaint(`[{"services": []}]`).contains("address")
}

test "what isn't one plain address is refused" {
  address =
    each("", "ann", " a@x.test", "Ann <a@x.test>", "zoë@x.test", "a@x.test\r\nBcc: b@x.test")
  expect parse("[\{\"address\": {json.quote(address)}}]") fails Mistake.bad_address(_)
}

expect parse("[]").is_empty()
expect parse(each("", "null", `{"address": "a@x.test"}`)) fails json.Error { .. }
