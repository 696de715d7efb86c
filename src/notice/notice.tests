import subscribers/samples as audiences { address }
import windows/samples { at, revision }

fn addresses(sender: Str = "ops@example.com") -> Addresses {
  Addresses { sender: address(sender), recipient: :list, to: address("announce@example.com") }
}

fn headers(notice: Notice) -> Text { notice.text.cut_text("\r\n\r\n").0.replace("\r\n ", " ") }

test "a first notice gives the whole window" {
  notice = write(revision("db", 1), History {}, at("2027-03-01T09:00:00Z"), addresses())
  expect notice.text.replace("\r\n", "\n") == """
    Date: Mon, 01 Mar 2027 09:00:00 +0000
    From: ops@example.com
    To: announce@example.com
    Subject: Maintenance: Database upgrade (revision 1)
    Message-ID: <1.6462@window-notices.invalid>
    Auto-Submitted: auto-generated
    MIME-Version: 1.0
    Content-Type: text/plain; charset=us-ascii
    Content-Transfer-Encoding: 7bit

    Database upgrade

    Window:   db, revision 1
    Starts:   2027-03-06 22:00 UTC
    Ends:     2027-03-07 02:00 UTC
    Services: api, billing

    """
}

test "a later notice says what changed, and follows the last one in its thread" {
  revised = Revision {
    ..revision("db", 3),
    start: at("2027-03-06T21:30:15Z"),
    end: at("2027-03-07T04:00:00Z"),
    services: ["search", "api"],
    note: "The copy is slower than we hoped.",
  }

  history = History { last_accepted: revision("db", 1) }
  expect body(revised, history) == """
    Database upgrade

    Window:   db, revision 3
    Starts:   2027-03-06 21:30:15 UTC
    Ends:     2027-03-07 04:00 UTC
    Services: search, api

    Since revision 1:
    - It starts earlier than 2027-03-06 22:00 UTC.
    - It ends later than 2027-03-07 02:00 UTC.
    - Now affected: search
    - No longer affected: billing
    - The note has changed.

    The copy is slower than we hoped.

    """

  notice = write(revised, history, Moment.epoch(), addresses())
  expect headers(notice).lines().has("In-Reply-To: <1.6462@window-notices.invalid>")
}

test "a notice after a gap replaces the earlier ones, whether any was accepted or not" {
  last_accepted: Revision? = if each(false, true) { revision("db", 1) } else { none }
  revised = Revision { ..revision("db", 3), services: ["search"], note: "Sorry." }
  expect body(revised, History { last_accepted, follows_gap: true }) == """
    Database upgrade

    Window:   db, revision 3
    Starts:   2027-03-06 22:00 UTC
    Ends:     2027-03-07 02:00 UTC
    Services: search

    This replaces all earlier notices about this window.

    Sorry.

    """
}

expect changes(revision("db", 1), revision("db", 2)) == ["Nothing has changed."]

expect changes(revision("db", 1), Revision { ..revision("db", 2), title: "Off" })
  == ["The title was: Database upgrade"]

test "any revision can be written, with the one identity of its window and number" (
  published: Revision,
  history: History,
  date: Moment,
  has_new_sender: Bool,
) {
  sender = if has_new_sender { "noc@example.org" } else { "ops@example.com" }
  notice = write(published, history, date, addresses(sender))
  expect notice.text.is_ascii()
  expect headers(notice).lines().filter(line => line.starts_with("Message-ID:"))
    == ["Message-ID: <{identity.message_id(published.window, published.number)}>"]
}
