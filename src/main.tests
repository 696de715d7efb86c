// These tests run the real main on a simulated machine, beside a relay. This file has those of the
// command line, and src/end_to_end has the rest.
import server/scenarios { mail_relay_address, run_command }
import ./end_to_end/helpers { announce, created, send_command, send_with }

with scenarios

// The scene begins with nothing queued in the folder `outbox`.
pub fn with_tool(settings: [Str] = [], scene: fn()) {
  _ = mail_relay_address("smtp")
  scenarios.run(main, autostart: false, settings: settings, () => {
    expect run_command("init --outbox outbox") == created
    scene()
  })
}

test "a wrong command line exits with 2" {
  with_tool(() => {
    addresses = "--from ops@example.com --to a@example.com,b@example.com"
    result = run_command(send_with("--outbox {each("outbox", "missing")} {addresses}"))
    expect result.exit_code == 2 and result.stderr.contains("must be one email address")
    expect run_command("send windows.json").exit_code == 2
    expect run_command("init").exit_code == 2
    expect run_command("--help").stdout.contains("usage")
  })
}

test "a login needs TLS and a password" {
  with_tool(() => {
    expect run_command("{send_command(:list)} --user ops --tls off").stderr
      .contains("--user needs TLS")
    result = run_command("{send_command(:list, each("outbox", "missing"))} --user ops")
    expect result.exit_code == 2 and result.stderr.contains("SMTP_PASSWORD")
  })
}

test "send takes either a list or subscribers" {
  with_tool(() => {
    both_or_neither = each("--subscribers subscribers.json --to {announce}", "")
    result = run_command(send_with("--outbox outbox --from ops@example.com {both_or_neither}"))
    expect result.exit_code == 2 and result.stderr.contains("either --subscribers or --to")
  })
}
