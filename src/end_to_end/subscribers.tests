// Who gets a revision, and the move from the list to subscribers.
import server/scenarios { CommandResult, Checkpoint, remove_file, set_peer }
import windows/samples { revision }
import ../main { with_tool }
import ./helpers {
  about, ann, ann_and_bob, announce, bob, complaint, db_1, db_2, disk_contents, dns_1, inbox,
  mailed_ids, publish, queue_three, run_send, run_skip, status_lines, stays_waiting, subscribe,
}

with scenarios

test "each subscriber gets a mail of their own about their services, until after they're dropped" {
  with_tool(() => {
    subscribe(
      `[{"address": "Bob@Example.com"}, {"address": "ann@example.com", "services": ["api"]}]`
    )
    publish([about("db", 1, "api"), about("db", 2, "web"), about("dns", 1, "web")])
    expect run_send(:subscribers) == CommandResult {
      stdout: """
        mailed db revision 1 for ann@example.com
        mailed db revision 1 for bob@example.com
        mailed db revision 2 for ann@example.com
        mailed db revision 2 for bob@example.com
        mailed dns revision 1 for bob@example.com

        """,
    }

    expect run_send(:subscribers) == CommandResult {}
    expect mailed_ids(ann) == [db_1, db_2]
    expect mailed_ids(bob) == [db_1, db_2, dns_1]
    expect inbox(ann)[1].contains("No longer affected: api")
    expect inbox(ann).all(mail => not mail.text.lower_ascii().contains("bob"))
    expect inbox(bob)
      .all(mail => mail.header("to") == "Bob@Example.com" and not mail.contains("ann@"))
  })
}

test "a revision for nobody is queued, and named by that run alone" {
  with_tool(() => {
    subscribe(each("[]", `[{"address": "ann@example.com", "services": ["API"]}]`))
    publish([revision("web", 1)])
    expect run_send(:subscribers) == CommandResult {
      exit_code: 1,
      stderr: complaint("web revision 1 goes to nobody, since no subscriber follows it"),
    }

    subscribe(ann_and_bob)
    expect run_send(:subscribers) == CommandResult {}
    expect status_lines() == ["web revision 1: no subscribers"]
  })
}

test "a subscribers file that can't be used is named, and nothing is queued or mailed" {
  with_tool(() => {
    queue_three(:subscribers)
    publish([revision("db", 3)])
    (file, named) = each(
      ("", "subscribers.json"),
      (`[{"address": "ann@example.com", "service": []}]`, "service"),
      (`[{"address": "ann@example.com"}, {"address": "bob@"}]`, "bob@"),
      (`[{"address": "ann@example.com"}, {"address": "ANN@example.com"}]`, "ann@example.com"),
    )

    if file == "" { remove_file("subscribers.json") } else { subscribe(file) }
    before = disk_contents()
    result = run_send(:subscribers)
    expect result.exit_code == 1 and result.stdout == "" and result.stderr.contains(named)
    expect disk_contents() == before and Checkpoint {}.outgoing_calls("MAIL").is_empty()
  })
}

// ## The move

test "the move waits for the list's notices, goes on from them, and is one way" {
  with_tool(() => {
    queue_three(:list)
    subscribe(`[{"address": "ann@example.com", "services": []}]`)
    publish([revision("db", 3)])
    waiting = disk_contents()
    expect run_send(:subscribers) == CommandResult {
      exit_code: 1,
      stderr: complaint(
        "nothing was queued or mailed, since a notice to the list is still waiting:"
          + " mail it with --to, or skip it"
      ),
    }

    expect disk_contents() == waiting

    // A run that queues nothing doesn't make the move.
    publish([])
    expect run_send(:list).exit_code == 0 and run_send(:subscribers) == CommandResult {}
    expect run_send(:list) == CommandResult {}

    publish([revision("db", 3)])
    expect run_send(:subscribers).exit_code == 0
    [mail] = inbox(ann) else panic("Ann has one mail")
    expect mail.header("in-reply-to") == db_2 and mail.contains("Since revision 2")

    publish([revision("dns", 2)])
    moved = disk_contents()
    expect run_send(:list) == CommandResult {
      exit_code: 1,
      stderr: complaint(
        "nothing was queued or mailed, since this outbox has moved from the list: use --subscribers"
      ),
    }

    expect disk_contents() == moved and mailed_ids(announce) == [db_1, db_2, dns_1]
  })
}

test "after the move, each copy is kept track of as subscribers come and go" {
  with_tool(() => {
    publish([about("dns", 1, "dns")])
    expect run_send(:list).exit_code == 0
    set_peer("smtp", :down)

    subscribe(
      `[{"address": "Bob@example.com", "services": ["billing"]},`
        + `{"address": "ann@example.com", "services": ["api"]}]`
    )
    publish([
      about("web", 1, "API"),
      about("db", 1, "api"),
      about("db", 2, "billing"),
      about("db", 3, "billing"),
      about("dns", 1, "dns"),
      about("dns", 2, "dns"),
    ])
    first = run_send(:subscribers)
    expect first.exit_code == 1 and first.stdout == "" and first.stderr.contains("nobody")

    subscribe(
      `[{"address": "cy@example.com"}, {"address": "Ann@Example.com", "services": []},`
        + `{"address": "di@example.com", "services": ["api"]}]`
    )
    publish([about("db", 3, "billing"), about("db", 10, "billing"), about("web", 1, "API")])
    second = run_send(:subscribers)
    expect second.exit_code == 1 and second.stdout == "" and second.stderr.contains("queued")

    expect run_skip("db 2") == CommandResult {
      exit_code: 1,
      stdout: "skipped db revision 2 for bob@example.com\n",
      stderr: stays_waiting("db revision 2 for ann@example.com", 1),
    }

    expect run_skip("dns 2 --address ANN@example.com")
      == CommandResult { stdout: "skipped dns revision 2 for ann@example.com\n" }

    publish([about("db", 11, "billing")])
    to_list = run_send(:list)
    expect to_list.exit_code == 1 and to_list.stderr.contains("--subscribers")
    subscribe(`[{"address": "cy@example.com"}, {"address": "CY@example.com", "services": ["api"]}]`)
    repeated = run_send(:subscribers)
    expect repeated.exit_code == 1 and repeated.stderr.contains("cy@example.com")

    expect status_lines() == [
      "db revision 1 for ann@example.com: waiting",
      "db revision 2 for ann@example.com: waiting",
      "db revision 2 for bob@example.com: skipped",
      "db revision 3 for ann@example.com: waiting",
      "db revision 3 for bob@example.com: waiting",
      "db revision 10 for ann@example.com: waiting",
      "db revision 10 for cy@example.com: waiting",
      "dns revision 1: accepted",
      "dns revision 2 for ann@example.com: skipped",
      "dns revision 2 for bob@example.com: waiting",
      "web revision 1: no subscribers",
    ]
  })
}
