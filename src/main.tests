// These tests run the real main on a simulated machine, beside a relay.
import tasks
import server/scenarios {
  CommandResult, Checkpoint, mail_relay_address, power_loss, remove_file, run_command, set_peer,
  wait, write_file,
}
import windows/samples { at, revision }
import ./end_to_end/helpers {
  about, ann, ann_and_bob, announce, bob, complaint, created, db_1, db_2, disk_contents, dns_1,
  five_subscribers, inbox, mailed_ids, publish, queue_three, run_send, run_skip,
  send_after_absences, send_command, send_with, status_lines, stays_waiting, subscribe,
}

with scenarios

// The scene begins with nothing queued in the folder `outbox`.
pub fn with_tool(settings: [Str] = [], scene: fn()) {
  _ = mail_relay_address("smtp")
  scenarios.run(main, autostart: false, settings: settings, () => {
    expect run_command("init --outbox outbox") == created
    scene()
  })
}

test "a wrong command line exits with 2" {
  with_tool(() => {
    addresses = "--from ops@example.com --to a@example.com,b@example.com"
    result = run_command(send_with("--outbox {each("outbox", "missing")} {addresses}"))
    expect result.exit_code == 2 and result.stderr.contains("must be one email address")
    expect run_command("send windows.json").exit_code == 2
    expect run_command("init").exit_code == 2
    expect run_command("--help").stdout.contains("usage")
  })
}

test "a login needs TLS and a password" {
  with_tool(() => {
    expect run_command("{send_command(:list)} --user ops --tls off").stderr
      .contains("--user needs TLS")
    result = run_command("{send_command(:list, each("outbox", "missing"))} --user ops")
    expect result.exit_code == 2 and result.stderr.contains("SMTP_PASSWORD")
  })
}

test "each subscriber gets a mail of their own about their services, until after they're dropped" {
  with_tool(() => {
    subscribe(
      `[{"address": "Bob@Example.com"}, {"address": "ann@example.com", "services": ["api"]}]`
    )
    publish([about("db", 1, "api"), about("db", 2, "web"), about("dns", 1, "web")])
    expect run_send(:subscribers) == CommandResult {
      stdout: """
        mailed db revision 1 for ann@example.com
        mailed db revision 1 for bob@example.com
        mailed db revision 2 for ann@example.com
        mailed db revision 2 for bob@example.com
        mailed dns revision 1 for bob@example.com

        """,
    }

    expect run_send(:subscribers) == CommandResult {}
    expect mailed_ids(ann) == [db_1, db_2]
    expect mailed_ids(bob) == [db_1, db_2, dns_1]
    expect inbox(ann)[1].contains("No longer affected: api")
    expect inbox(ann).all(mail => not mail.text.lower_ascii().contains("bob"))
    expect inbox(bob)
      .all(mail => mail.header("to") == "Bob@Example.com" and not mail.contains("ann@"))
  })
}

test "a revision for nobody is queued, and named by that run alone" {
  with_tool(() => {
    subscribe(each("[]", `[{"address": "ann@example.com", "services": ["API"]}]`))
    publish([revision("web", 1)])
    expect run_send(:subscribers) == CommandResult {
      exit_code: 1,
      stderr: complaint("web revision 1 goes to nobody, since no subscriber follows it"),
    }

    subscribe(ann_and_bob)
    expect run_send(:subscribers) == CommandResult {}
    expect status_lines() == ["web revision 1: no subscribers"]
  })
}

test "a subscribers file that can't be used is named, and nothing is queued or mailed" {
  with_tool(() => {
    queue_three(:subscribers)
    publish([revision("db", 3)])
    (file, named) = each(
      ("", "subscribers.json"),
      (`[{"address": "ann@example.com", "service": []}]`, "service"),
      (`[{"address": "ann@example.com"}, {"address": "bob@"}]`, "bob@"),
      (`[{"address": "ann@example.com"}, {"address": "ANN@example.com"}]`, "ann@example.com"),
    )

    if file == "" { remove_file("subscribers.json") } else { subscribe(file) }
    before = disk_contents()
    result = run_send(:subscribers)
    expect result.exit_code == 1 and result.stdout == "" and result.stderr.contains(named)
    expect disk_contents() == before and Checkpoint {}.outgoing_calls("MAIL").is_empty()
  })
}

test "send takes either a list or subscribers" {
  with_tool(() => {
    both_or_neither = each("--subscribers subscribers.json --to {announce}", "")
    result = run_command(send_with("--outbox outbox --from ops@example.com {both_or_neither}"))
    expect result.exit_code == 2 and result.stderr.contains("either --subscribers or --to")
  })
}

test "the move waits for the list's notices, goes on from them, and is one way" {
  with_tool(() => {
    queue_three(:list)
    subscribe(`[{"address": "ann@example.com", "services": []}]`)
    publish([revision("db", 3)])
    waiting = disk_contents()
    expect run_send(:subscribers) == CommandResult {
      exit_code: 1,
      stderr: complaint(
        "nothing was queued or mailed, since a notice to the list is still waiting:"
          + " mail it with --to, or skip it"
      ),
    }

    expect disk_contents() == waiting

    // A run that queues nothing doesn't make the move.
    publish([])
    expect run_send(:list).exit_code == 0 and run_send(:subscribers) == CommandResult {}
    expect run_send(:list) == CommandResult {}

    publish([revision("db", 3)])
    expect run_send(:subscribers).exit_code == 0
    [mail] = inbox(ann) else panic("Ann has one mail")
    expect mail.header("in-reply-to") == db_2 and mail.contains("Since revision 2")

    publish([revision("dns", 2)])
    moved = disk_contents()
    expect run_send(:list) == CommandResult {
      exit_code: 1,
      stderr: complaint(
        "nothing was queued or mailed, since this outbox has moved from the list: use --subscribers"
      ),
    }

    expect disk_contents() == moved and mailed_ids(announce) == [db_1, db_2, dns_1]
  })
}

test "the ticket's outbox moves from the list, and keeps track of each copy" {
  with_tool(() => {
    publish([about("dns", 1, "dns")])
    expect run_send(:list).exit_code == 0
    set_peer("smtp", :down)

    subscribe(
      `[{"address": "Bob@example.com", "services": ["billing"]},`
        + `{"address": "ann@example.com", "services": ["api"]}]`
    )
    publish([
      about("web", 1, "API"),
      about("db", 1, "api"),
      about("db", 2, "billing"),
      about("db", 3, "billing"),
      about("dns", 1, "dns"),
      about("dns", 2, "dns"),
    ])
    first = run_send(:subscribers)
    expect first.exit_code == 1 and first.stdout == "" and first.stderr.contains("nobody")

    subscribe(
      `[{"address": "cy@example.com"}, {"address": "Ann@Example.com", "services": []},`
        + `{"address": "di@example.com", "services": ["api"]}]`
    )
    publish([about("db", 3, "billing"), about("db", 10, "billing"), about("web", 1, "API")])
    second = run_send(:subscribers)
    expect second.exit_code == 1 and second.stdout == "" and second.stderr.contains("queued")

    expect run_skip("db 2") == CommandResult {
      exit_code: 1,
      stdout: "skipped db revision 2 for bob@example.com\n",
      stderr: stays_waiting("db revision 2 for ann@example.com", 1),
    }

    expect run_skip("dns 2 --address ANN@example.com")
      == CommandResult { stdout: "skipped dns revision 2 for ann@example.com\n" }

    publish([about("db", 11, "billing")])
    to_list = run_send(:list)
    expect to_list.exit_code == 1 and to_list.stderr.contains("--subscribers")
    subscribe(`[{"address": "cy@example.com"}, {"address": "CY@example.com", "services": ["api"]}]`)
    repeated = run_send(:subscribers)
    expect repeated.exit_code == 1 and repeated.stderr.contains("cy@example.com")

    expect status_lines() == [
      "db revision 1 for ann@example.com: waiting",
      "db revision 2 for ann@example.com: waiting",
      "db revision 2 for bob@example.com: skipped",
      "db revision 3 for ann@example.com: waiting",
      "db revision 3 for bob@example.com: waiting",
      "db revision 10 for ann@example.com: waiting",
      "db revision 10 for cy@example.com: waiting",
      "dns revision 1: accepted",
      "dns revision 2 for ann@example.com: skipped",
      "dns revision 2 for bob@example.com: waiting",
      "web revision 1: no subscribers",
    ]
  })
}

test "someone who returns is mailed the latest revision too, whatever the windows file holds" {
  with_tool(() => {
    subscribe(ann_and_bob)
    publish([revision("db", 1)])
    set_peer("smtp", :down)
    _ = run_send(:subscribers)

    set_peer("smtp", :ok)
    subscribe(`[{"address": "bob@example.com"}]`)
    publish([Revision { ..revision("db", 2), start: at("2027-03-05T22:00:00Z") }])
    expect run_send(:subscribers).exit_code == 0

    wait(24h)
    subscribe(ann_and_bob)
    windows_file = each("unchanged", "[]", "broken")
    if windows_file != "unchanged" { write_file("windows.json", windows_file) }
    result = run_send(:subscribers)
    expect result.stdout
      == "mailed db revision 1 for ann@example.com\nmailed db revision 2 for ann@example.com\n"
    expect result.exit_code == if windows_file == "broken" { 1 } else { 0 }

    // But for its address, it is the mail that Bob had a day earlier.
    expect inbox(ann)[1].text.replace("ann@", "bob@") == inbox("bob@example.com")[1].text
    expect run_send(:subscribers).stdout == ""
  })
}

test "only those in the file who had a copy of their own get one, and only of the latest revision" {
  with_tool(() => {
    send_after_absences()
    lines = status_lines()
    expect lines == [
      "db revision 1 for ann@example.com: waiting",
      "db revision 1 for bob@example.com: accepted",
      "db revision 1 for cy@example.com: accepted",
      "db revision 1 for di@example.com: skipped",
      "db revision 1 for ed@example.com: accepted",
      "db revision 2 for bob@example.com: accepted",
      "db revision 3 for ann@example.com: waiting",
      "db revision 3 for bob@example.com: accepted",
      "db revision 3 for cy@example.com: waiting",
      "db revision 3 for di@example.com: waiting",
      "dns revision 1: accepted",
      "dns revision 2 for bob@example.com: accepted",
      "web revision 1 for bob@example.com: accepted",
      "web revision 1 for cy@example.com: accepted",
      "web revision 2 for bob@example.com: accepted",
      "web revision 3 for bob@example.com: waiting",
      "web revision 3 for cy@example.com: waiting",
      "web revision 3 for fay@example.com: waiting",
    ]

    // Ed returns too. A skipped copy of the latest revision is still a copy of it.
    _ = run_skip("db 3")
    write_file("windows.json", "[\{")
    subscribe(
      five_subscribers.replace("}]", `}, {"address": "ed@example.com", "services": ["dns"]}]`)
    )
    result = run_send(:subscribers)
    expect result.exit_code == 1 and result.stdout == "" and result.stderr.contains("windows")
    expect status_lines()
      == lines[..8]
        + [
          "db revision 3 for cy@example.com: skipped",
          "db revision 3 for di@example.com: skipped",
          "db revision 3 for ed@example.com: waiting",
        ]
        + lines[10..]
  })
}

// Ann has had revision 1 and Bob revision 2, whose acceptance is still beside the queue.
fn return_after_revision_2() {
  for (number, address) in [(1, ann), (2, bob)] {
    subscribe(`[{"address": "` + address + `"}]`)
    publish([revision("db", number)])
    expect run_send(:subscribers).exit_code == 0
  }

  subscribe(ann_and_bob)
}

test "whatever fails as someone returns, they get the latest revision and nobody else is mailed" {
  with_tool(() => {
    return_after_revision_2()
    _ = simulate(() => run_send(:subscribers))
    power_loss()
    expect run_send(:subscribers).exit_code == 0

    var ids = mailed_ids(ann)
    ids.dedup()
    expect ids == [db_1, db_2] and mailed_ids(bob) == [db_2]
  })
}

test "runs at the same time mail someone who returns once, with what has changed" {
  with_tool(() => {
    return_after_revision_2()
    results = simulate(only: [], () => tasks.map_index(3, _ => run_send(:subscribers)))
    expect results.all(result => result.exit_code == 0)
    [_, second] = inbox(ann) else panic("Ann has two mails")
    expect second.header("in-reply-to") == db_1 and second.contains("Since revision 1")
  })
}
