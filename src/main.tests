// These tests run the real main on a simulated machine.
import json
import server/scenarios { CommandResult, read_file, run_command, write_file }
import ./ledger { Ledger }

const boot_file = "/proc/sys/kernel/random/boot_id"

fn shares_text(slots: Int) -> Text {
  """
    slots {slots}
    half-life 1h
    division news 3
      title daily 2
      title weekly 1
    division home 1
      title gardens 1
    """
}

// Plays a scene in which the folder "f" has been set up with this many slots.
fn with_slots(slots: Int, scene: fn()) {
  scenarios.run(main, autostart: false, files: [(boot_file, "first\n")], () => {
    write_file("shares", shares_text(slots))
    expect run_command("agree f shares") == CommandResult {}
    scene()
  })
}

fn saved() -> Ledger {
  json.decode_saved<Ledger>(read_file("f/ledger.json") else "") catch e { panic("{e}") }
}

test "shares can be agreed, and agreed again" with scenarios {
  with_slots(1, () => {
    write_file("shares", shares_text(3))
    expect run_command("agree f shares") == CommandResult {}
    expect saved().agreement.slots == 3 and read_file("f/slots/3") == ""
  })
}

test "a mistake in the shares changes nothing" with scenarios {
  with_slots(1, () => {
    write_file("shares", "slots 2\nslots 3")
    expect run_command("agree f shares")
      == CommandResult { exit_code: 1, stderr: "turns: \"shares\": line 2: this is set twice\n" }
    expect saved().agreement.slots == 1
  })
}

test "a damaged ledger is reported, and not replaced" with scenarios {
  with_slots(1, () => {
    write_file("f/ledger.json", "\{")
    refused = run_command("agree f shares")
    expect refused.exit_code == 1
      and refused.stderr.starts_with(`turns: "f/ledger.json" is damaged`)
    expect read_file("f/ledger.json") == "\{"
  })
}
