// Listing the outbox.
import server/scenarios {
  CommandResult, check_concurrent, power_loss, run_command, set_peer, start_command, wait,
  write_file,
}
import windows/samples { revision }
import ../main { with_tool }
import ./helpers {
  ann_and_bob, publish, run_send, send_command, status_lines, subscribe, write_queue_and_recent,
}

with scenarios

test "status goes by window, revision and address, in byte order for text" {
  with_tool(() => {
    subscribe(`[{"address": "Z@x.test"}, {"address": "a@x.test"}, {"address": "_@x.test"}]`)
    publish(
      [("é", 1), ("db-2", 1), ("db", 10), ("db", 9), ("DB", 1)].map(((id, n)) => revision(id, n))
    )
    expect run_send(:subscribers).exit_code == 0

    names = ["DB revision 1", "db revision 9", "db revision 10", "db-2 revision 1", "é revision 1"]
    expect status_lines()
      == names.flat_map(name => ["_", "a", "z"].map(user => "{name} for {user}@x.test: accepted"))
  })
}

test "status counts the acceptances beside a queue, and refuses one that can't have happened" {
  with_tool(() => {
    write_queue_and_recent()
    expect status_lines() == [
      "db revision 1 for ann@example.com: accepted",
      "db revision 1 for bob@example.com: skipped",
      "db revision 1 for cy@example.com: skipped",
      "db revision 3 for ann@example.com: accepted",
      "db revision 3 for bob@example.com: waiting",
    ]

    write_file("outbox/6462.queue.recent", `{"accepted":[{"number":3,"address":"cy@example.com"}]}`)
    result = run_command("status --outbox outbox")
    expect result.exit_code == 3 and result.stdout == "" and result.stderr.contains("damaged")
  })
}

test "status lists each revision, even while a run is sending" {
  with_tool(() => {
    publish([revision("db", 1)])
    _ = run_send(:list)

    publish([revision("db", 2)])
    set_peer("smtp", :stall)
    sender = start_command(send_command(:list))
    wait(5s)
    expect run_command("status --outbox outbox")
      == CommandResult { stdout: "db revision 1: accepted\ndb revision 2: waiting\n" }
    expect sender.wait_for_exit(16m) == 1
  })
}

test "status loses no acceptance to a skip that saves the queue whole" {
  with_tool(() => {
    subscribe(ann_and_bob)
    publish([revision("db", 1)])
    set_peer("smtp", :slow(1m))
    _ = start_command(send_command(:subscribers))
    wait(90s)
    power_loss()
    expect status_lines() == [
      "db revision 1 for ann@example.com: accepted",
      "db revision 1 for bob@example.com: waiting",
    ]
    check_concurrent("skip db 1 --outbox outbox", "status --outbox outbox")
  })
}
