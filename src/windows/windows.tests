import json

fn entry(window: Str, number: Int, services: Str = `["api"]`) -> Text {
  """
    \{"window": {json.quote(window)}, "revision": {number}, "title": "Upgrade",
      "start": "2027-03-06T23:00:00+01:00", "end": "2027-03-07T02:00:00Z", "services": {services}\}
    """
}

fn file_of(entries: [Text]) -> Text { "[{entries.join(",")}]" }

fn numbers(entries: [Text], window: WindowId) -> List<Int> {
  revisions = parse(file_of(entries)).get(window) else return []
  revisions.map(revision => Int(revision.number))
}

fn complaint(file: Str) -> Text {
  _ = parse(file) catch e { return "{e}" }
  "none"
}

test "a revision is read with its times in UTC" {
  revision = copy parse(file_of([entry("db", 1)]))["db"][0]
  expect revision.title == "Upgrade" and revision.services == ["api"] and revision.note == ""
  expect "{revision.start}" == "2027-03-06T22:00:00.000Z"
}

test "revisions are grouped by window and sorted" {
  entries = [entry("db", 10), entry("dns", 1), entry("db", 2)]
  expect numbers(entries, "db") == [2, 10]
  expect numbers(entries, "dns") == [1]
  expect parse("[]").is_empty()
}

test "a repeated revision counts once, unless the two disagree" {
  expect numbers([entry("db", 1, `["a", "b"]`), entry("db", 1, `["b", "a"]`)], "db") == [1]
  expect complaint(file_of([entry("db", 1), entry("db", 2), entry("db", 1, `["web"]`)]))
    == `"db" has two different revisions numbered 1`
}

test "a mistake is reported with its place" {
  good = file_of([entry("db", 1)])
  expect complaint(good.replace("03-07", "03-06")) == `"[0]": must end after it starts`
  expect complaint(good.replace("Upgrade", `Up\r\nBcc: eve@example.com`))
    == `"[0].title": must be one line of text that isn't blank`
  expect complaint(good.replace("services", "servises"))
    == `"[0]": line 2: servises isn't allowed here. Did you mean services?`
  expect complaint(file_of([entry(" ", 1)]))
    == `"[0].window": must be one line of text that isn't blank`
  expect complaint(file_of([entry("db", -1)])) == `"[0].revision": must be at least 0`
  expect complaint(file_of([entry("x".repeat(101), 1)]))
    == `"[0].window": can't be longer than 100 bytes`
  expect complaint(file_of([entry("x".repeat(100), 0)])) == "none"
}

test "a time that couldn't be saved as it is, is refused" {
  file = file_of([entry("db", 1)]).replace("2027-03-07T02:00:00Z", "9999-12-31T23:59:59-01:00")
  expect complaint(file) == `"[0].end": must be in the years 0 to 9999 in UTC`
}

test "a file that is cut short is refused" {
  good = file_of([entry("db", 1), entry("db", 2)])
  for size in 0..good.size { expect parse(good[..size]) fails json.Error { .. } }
}
