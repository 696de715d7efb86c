// Coming back to the subscribers file.
import tasks
import windows { Revision }
import server/scenarios { power_loss, set_peer, wait, write_file }
import windows/samples { at, revision }
import ../main { with_tool }
import ./helpers {
  ann, ann_and_bob, bob, db_1, db_2, five_subscribers, inbox, mailed_ids, publish, run_send,
  run_skip, send_after_absences, status_lines, subscribe,
}

with scenarios

// Ann has had revision 1 and Bob revision 2, whose acceptance is still beside the queue.
fn return_after_revision_2() {
  for (number, address) in [(1, ann), (2, bob)] {
    subscribe(`[{"address": "` + address + `"}]`)
    publish([revision("db", number)])
    expect run_send(:subscribers).exit_code == 0
  }

  subscribe(ann_and_bob)
}

test "someone who returns is mailed the latest revision too, whatever the windows file holds" {
  with_tool(() => {
    subscribe(ann_and_bob)
    publish([revision("db", 1)])
    set_peer("smtp", :down)
    _ = run_send(:subscribers)

    set_peer("smtp", :ok)
    subscribe(`[{"address": "bob@example.com"}]`)
    publish([Revision { ..revision("db", 2), start: at("2027-03-05T22:00:00Z") }])
    expect run_send(:subscribers).exit_code == 0

    wait(24h)
    subscribe(ann_and_bob)
    windows_file = each("unchanged", "[]", "broken")
    if windows_file != "unchanged" { write_file("windows.json", windows_file) }
    result = run_send(:subscribers)
    expect result.stdout
      == "mailed db revision 1 for ann@example.com\nmailed db revision 2 for ann@example.com\n"
    expect result.exit_code == if windows_file == "broken" { 1 } else { 0 }

    // But for its address, it is the mail that Bob had a day earlier.
    expect inbox(ann)[1].text.replace("ann@", "bob@") == inbox("bob@example.com")[1].text
    expect run_send(:subscribers).stdout == ""
  })
}

test "only those in the file who had a copy of their own get one, and only of the latest revision" {
  with_tool(() => {
    send_after_absences()
    lines = status_lines()
    expect lines == [
      "db revision 1 for ann@example.com: waiting",
      "db revision 1 for bob@example.com: accepted",
      "db revision 1 for cy@example.com: accepted",
      "db revision 1 for di@example.com: skipped",
      "db revision 1 for ed@example.com: accepted",
      "db revision 2 for bob@example.com: accepted",
      "db revision 3 for ann@example.com: waiting",
      "db revision 3 for bob@example.com: accepted",
      "db revision 3 for cy@example.com: waiting",
      "db revision 3 for di@example.com: waiting",
      "dns revision 1: accepted",
      "dns revision 2 for bob@example.com: accepted",
      "web revision 1 for bob@example.com: accepted",
      "web revision 1 for cy@example.com: accepted",
      "web revision 2 for bob@example.com: accepted",
      "web revision 3 for bob@example.com: waiting",
      "web revision 3 for cy@example.com: waiting",
      "web revision 3 for fay@example.com: waiting",
    ]

    // Ed returns too. A skipped copy of the latest revision is still a copy of it.
    _ = run_skip("db 3")
    write_file("windows.json", "[\{")
    subscribe(
      five_subscribers.replace("}]", `}, {"address": "ed@example.com", "services": ["dns"]}]`)
    )
    result = run_send(:subscribers)
    expect result.exit_code == 1 and result.stdout == "" and result.stderr.contains("windows")
    expect status_lines()
      == lines[..8]
        + [
          "db revision 3 for cy@example.com: skipped",
          "db revision 3 for di@example.com: skipped",
          "db revision 3 for ed@example.com: waiting",
        ]
        + lines[10..]
  })
}

test "whatever fails as someone returns, they get the latest revision and nobody else is mailed" {
  with_tool(() => {
    return_after_revision_2()
    _ = simulate(() => run_send(:subscribers))
    power_loss()
    expect run_send(:subscribers).exit_code == 0

    var ids = mailed_ids(ann)
    ids.dedup()
    expect ids == [db_1, db_2] and mailed_ids(bob) == [db_2]
  })
}

test "runs at the same time mail someone who returns once, with what has changed" {
  with_tool(() => {
    return_after_revision_2()
    results = simulate(only: [], () => tasks.map_index(3, _ => run_send(:subscribers)))
    expect results.all(result => result.exit_code == 0)
    [_, second] = inbox(ann) else panic("Ann has two mails")
    expect second.header("in-reply-to") == db_1 and second.contains("Since revision 1")
  })
}
