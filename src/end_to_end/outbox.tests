// An outbox that is missing, damaged or spelled in another way, and runs that share one.
import tasks
import windows { Revision }
import server/scenarios {
  CommandResult, main_host, remove_file, run_command, set_peer, start_command, wait, write_file,
}
import windows/samples { at, revision }
import ../main { with_tool }
import ./helpers {
  Mailing, ann_and_bob, announce, complaint, db_1, db_2, disk_contents, dns_1, inbox, mailed_ids,
  publish, publish_three, queue_three, run_send, send_command, start_slow_send, subscribe,
}

with scenarios

test "a mistyped outbox or an empty mount point doesn't mail everything again" {
  with_tool(() => {
    publish_three()
    expect run_send(:list).exit_code == 0

    main_host().edit_disk(disk => { disk.folders["mnt"] = true })
    result = run_command(send_command(:list, each("outbxo", "mnt")))
    expect mailed_ids(announce) == [db_1, db_2, dns_1]
    expect result.exit_code == 3
  })
}

test "without an outbox, a command creates nothing, mails nothing, and points to init" {
  with_tool(() => {
    publish_three()
    main_host().edit_disk(disk => { disk.folders["empty"] = true })
    for name in ["other.txt", ".6462.queue", "below/6462.queue"] { write_file("mnt/{name}", "") }
    before = disk_contents()

    for path in ["box", "mail/box", "empty", "mnt", "mnt/other.txt"] {
      others = ["status", "skip db 1", "unskip db 1"].map(start => "{start} --outbox {path}")
      for command in [send_command(:list, path)] + others {
        expect run_command(command) == CommandResult {
          exit_code: 3,
          stderr: complaint(
            "the outbox can't be used: there is none at {path}:"
              + " check the path and its disk, or start a new outbox with init"
          ),
        }
      }
    }

    expect disk_contents() == before and mailed_ids(announce) == []
  })
}

test "a damaged outbox stops every command, and nothing is mailed again" {
  with_tool(() => {
    publish([revision("db", 1)])
    _ = run_send(:list)
    write_file("outbox/6462.queue", "")
    others = ["status", "skip dns 1", "unskip dns 1"].map(start => "{start} --outbox outbox")
    for command in [send_command(:list)] + others {
      result = run_command(command)
      expect result.exit_code == 3 and result.stderr.contains(`"6462.queue" is damaged`)
    }

    expect mailed_ids(announce) == [db_1]
  })
}

test "every command takes outbox/. for outbox, however else the path is spelled" {
  with_tool(() => {
    queue_three(:list)
    path =
      each("outbox/.", "./outbox/./.", "outbox//.", "outbox/", "outbox/./", "outbox/../outbox/.")
    expect run_command("init --outbox {path}").exit_code == 1
    expect run_command("skip dns 1 --outbox {path}")
      == CommandResult { stdout: "skipped dns revision 1\n" }
    expect run_command("unskip dns 1 --outbox {path}")
      == CommandResult { stdout: "unskipped dns revision 1\n" }
    expect run_command(send_command(:list, path)).exit_code == 0
      and mailed_ids(announce) == [db_1, db_2, dns_1]
    expect run_command("status --outbox {path}") == run_command("status --outbox outbox")
  })
}

// ## The lock

test "runs at the same time mail each copy once" {
  with_tool(() => {
    mailing = each(Mailing.all)
    subscribe(ann_and_bob)
    publish_three()
    results = simulate(only: [], () => tasks.map_index(3, _ => run_send(mailing)))
    expect results.all(result => result.exit_code == 0)
    for address in mailing.addresses() { expect mailed_ids(address) == [db_1, db_2, dns_1] }
  })
}

test "runs that spell one outbox differently wait for each other" {
  with_tool(() => {
    publish([revision("db", 1)])
    sender = start_slow_send()
    second = start_command(send_command(:list, each("outbox/.", "./outbox/./.", "outbox/")))
    wait(5s)
    expect second.exit_code() is none
    expect sender.wait_for_exit(5m) == 0 and second.wait_for_exit(5m) == 0
    expect mailed_ids(announce) == [db_1]
  })
}

test "a run that had to wait works from the windows file as it is after the wait" {
  with_tool(() => {
    publish([revision("db", 1)])
    first = start_slow_send()

    publish([Revision { ..revision("db", 2), title: "Typo" }])
    second = start_command(send_command(:list))
    wait(5s)
    expect first.exit_code() is none and second.exit_code() is none

    publish([Revision { ..revision("db", 2), title: "Corrected" }, revision("dns", 1)])
    expect first.wait_for_exit(5m) == 0 and second.wait_for_exit(5m) == 0
    expect mailed_ids(announce) == [db_1, db_2, dns_1]
    expect inbox(announce)[1].header("subject") == "Maintenance: Corrected (revision 2)"
  })
}

test "a run whose outbox is emptied while it waits for the lock mails nothing" {
  with_tool(() => {
    publish([revision("db", 1)])
    set_peer("smtp", :stall)
    first = start_command(send_command(:list))
    wait(5s)
    second = start_command(send_command(:list))
    wait(5s)

    for name in ["window-notices.outbox", "6462.queue"] { remove_file("outbox/{name}") }
    expect first.wait_for_exit(16m) == 1 and second.wait_for_exit(1m) == 3
    expect mailed_ids(announce) == [db_1]
  })
}
