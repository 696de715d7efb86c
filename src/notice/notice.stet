// Writes the mail that announces a revision.
pub module

import smtp
import subscribers { Recipient }
import time
import windows { Revision, RevisionNumber, WindowId }
import ./identity

// `to` is where the recipient is mailed.
pub data Addresses { sender: smtp.Address, recipient: Recipient, to: smtp.Address }

// `text` is the whole message, with its headers.
pub type Notice {
  pub readonly window: WindowId,
  pub readonly number: RevisionNumber,
  pub readonly addresses: Addresses,
  pub readonly text: Text,
}
  // Only a Notice can be sent, so whatever is sent carries its identity.
  claim has_message_id(@text, identity.message_id(@window, @number))

spec fn has_message_id(text: [u8], id: [u8]) -> Bool {
  text.contains("\r\nMessage-ID: <" + id + ">\r\n")
}

// What came before a notice in its window, for its recipient.
pub data History {
  last_accepted: Revision? = none,
  // They had an earlier copy, but the window's revision just before wasn't accepted for them.
  follows_gap: Bool = false,
}

// Nothing here reads the clock, so a notice that is written again is the same mail.
pub fn write(revision: Revision, history: History, date: Moment, addresses: Addresses) -> Notice {
  claim result.window == revision.window and result.number == revision.number
  claim result.addresses == addresses
  claim before changes(was, now) {
    not history.follows_gap and history.last_accepted == was and now == revision
  }

  // The library only needs this for a mail that has several parts or no Message-ID.
  unused_unique_id = "window-notice"
  var text = ""
  mail = compose(revision, history, addresses)
  mail.write(date, unused_unique_id, edit text) catch e {
    panic("a revision's id and title are fit for a header: {e}")
  }

  spec id = identity.message_id(revision.window, revision.number)
  spec head = mail.header_text(date, unused_unique_id)
  prove text.bytes.starts_with(head)
  prove has_message_id(head, id)

  Notice { window: revision.window, number: revision.number, addresses, text }
}

fn compose(revision: Revision, history: History, addresses: Addresses) -> smtp.Mail {
  claim result.message_id == identity.message_id(revision.window, revision.number)

  // It is addressed to this recipient alone.
  claim result.to is [only] and only.address == addresses.to
  claim result.cc.is_empty() and result.bcc.is_empty() and result.reply_to.is_empty()

  var headers: List<smtp.Header> = [smtp.Header { name: "Auto-Submitted", value: "auto-generated" }]
  if history.last_accepted is some(earlier) {
    parent = "<{identity.message_id(earlier.window, earlier.number)}>"
    headers.push(smtp.Header { name: "In-Reply-To", value: parent })
  }

  smtp.Mail {
    sender: smtp.Mailbox { name: "", address: addresses.sender },
    to: [smtp.Mailbox { name: "", address: addresses.to }],
    subject: "Maintenance: {revision.title} (revision {revision.number})",
    text: body(revision, history),
    headers,
    message_id: identity.message_id(revision.window, revision.number),
  }
}

fn body(revision: Revision, history: History) -> Text {
  services = if revision.services.is_empty() { "none" } else { revision.services.join(", ") }
  var text = """
    {revision.title}

    Window:   {revision.window}, revision {revision.number}
    Starts:   {readable(revision.start)}
    Ends:     {readable(revision.end)}
    Services: {services}

    """

  // The revision just before may or may not have been read, so no list of changes is right.
  if history.follows_gap {
    text.add("\nThis replaces all earlier notices about this window.\n")
  } else if history.last_accepted is some(earlier) {
    text.add("\nSince revision {earlier.number}:\n")
    for change in changes(earlier, revision) { text.add("- {change}\n") }
  }

  if not revision.note.is_blank() { text.add("\n{revision.note}\n") }

  text
}

// This is public so that the mailer can claim which revisions are compared.
pub fn changes(was: Revision, now: Revision) -> List<Text> {
  var lines = List<Text>()
  if now.title != was.title { lines.push("The title was: {was.title}") }
  if now.start != was.start { lines.push("It starts {moved(was.start, now.start)}.") }
  if now.end != was.end { lines.push("It ends {moved(was.end, now.end)}.") }

  services_before = Set.of(was.services)
  services_now = Set.of(now.services)
  for service in services_now.difference(services_before) { lines.push("Now affected: {service}") }
  for service in services_before.difference(services_now) {
    lines.push("No longer affected: {service}")
  }

  if now.note != was.note { lines.push("The note has changed.") }
  if lines.is_empty() { lines.push("Nothing has changed.") }

  lines
}

fn moved(was: Moment, now: Moment) -> Text {
  "{if now > was { "later" } else { "earlier" }} than {readable(was)}"
}

// Returns a time such as 2027-03-06 22:00 UTC, with seconds only if it has any.
fn readable(moment: Moment) -> Text {
  exact = time.format(moment).replace("T", " ").trim_suffix("Z")
  "{exact.trim_suffix(".000").trim_suffix(":00")} UTC"
}
