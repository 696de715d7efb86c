// Starting an outbox.
import windows { Revision }
import server/scenarios {
  CommandResult, check_concurrent, power_loss, read_file, run_command, set_disk_fault, set_peer,
  write_file,
}
import windows/samples { revision }
import ../main { with_tool }
import ./helpers { complaint, created, disk_contents, publish, send_command, start_slow_send }

with scenarios

test "init starts an outbox with nothing queued, and only once" {
  with_tool(() => {
    expect run_command("init --outbox mail/box") == created
    power_loss()
    expect run_command("status --outbox mail/box") == CommandResult {}
    expect run_command("init --outbox mail/box")
      == CommandResult { exit_code: 1, stderr: complaint(`"mail/box" is already an outbox`) }
  })
}

test "init exits with 3 if it can't write, and can then be run again" {
  with_tool(() => {
    write_file("taken", "a file")
    expect run_command("init --outbox {each("taken", "taken/box")}").exit_code == 3
    expect read_file("taken") == "a file"

    set_disk_fault(each(:full, :error))
    result = run_command("init --outbox box")
    expect result.exit_code == 3 and result.stdout == ""

    set_disk_fault(:ok)
    expect run_command("init --outbox box") == created
  })
}

test "an outbox from before init goes on working, and init leaves it as it is" {
  with_tool(() => {
    write_file(
      "old/6462.queue",
      `{"window":"db","entries":[{"revision":{"window":"db","revision":1,"title":"Database upgrade",`
        + `"start":"2027-03-06T22:00:00.000Z","end":"2027-03-07T02:00:00.000Z","services":["api"],`
        + `"note":""},"queued_at":"2027-01-07T12:25:15.413523Z","state":"accepted"}]}`,
    )

    before = disk_contents()
    expect run_command("init --outbox old").exit_code == 1
    expect disk_contents() == before

    publish([Revision { ..revision("db", 1), services: ["api"] }])
    expect run_command(send_command(:list, "old")) == CommandResult {}
    publish([revision("db", 2)])
    expect run_command(send_command(:list, "old"))
      == CommandResult { stdout: "mailed db revision 2\n" }
  })
}

test "init keeps what is queued, and doesn't wait for a run that is sending" {
  with_tool(() => {
    publish([revision("db", 1)])
    sender = start_slow_send()
    expect run_command("init --outbox outbox").exit_code == 1
    expect run_command("status --outbox outbox").stdout == "db revision 1: waiting\n"
    expect sender.wait_for_exit(5m) == 0
  })
}

test "whatever fails during init, an outbox that is reported as created lasts" {
  with_tool(() => {
    first = simulate(() => run_command("init --outbox mail/box"))
    power_loss()
    second = run_command("init --outbox mail/box")
    if first.exit_code == 0 or first.stdout.contains("created") { expect second.exit_code == 1 }
    expect run_command("status --outbox mail/box") == CommandResult {}
  })
}

test "two runs of init can overlap at any file operation" {
  with_tool(() => check_concurrent("init --outbox mail/box", "init --outbox mail/box"))
}

test "init and a send can overlap at any file operation" {
  with_tool(() => {
    publish([revision("db", 1)])
    set_peer("smtp", :down)
    check_concurrent("init --outbox box", send_command(:list, "box"), reads: [
      "status --outbox box",
    ])
  })
}
