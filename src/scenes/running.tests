// What an export is given, and what it's charged.
import exec { Exec, Script }
import shlex
import server/scenarios { CommandResult, run_command, start_command, wait, write_file }
import ../export { Caller }
import ../main {
  NoDescriptors, boot_file, charged_seconds, expect_success, saved, submit, with_slots,
}

with scenarios
with Caller = NoDescriptors {}

type Picks = List<u8> where it.size <= 5

test "an export gets its arguments, is charged as it goes, and passes on its exit code" {
  with_slots(1, () => {
    Exec.register("failing", Script { code: 3, steps: [:sleep(10s)] })
    process = start_command("run f daily -- failing -o --help")
    wait(4500ms)
    expect charged_seconds("daily") == 4
    expect process.wait_for_exit(1m) == 3
    expect charged_seconds("daily") == 10 and saved().runs.is_empty()
    expect Exec.calls == [["failing", "-o", "--help"]]
  })
}

test "a command that follows the title with no -- keeps its own options" {
  with_slots(1, () => {
    expect run_command("run f daily export -h 600") == CommandResult {}
    expect run_command("run f daily export --why -- -page") == CommandResult {}
    expect Exec.calls == [["export", "-h", "600"], ["export", "--why", "--", "-page"]]
  })
}

test "however the line begins, an export gets all that follows its program" (picks: Picks) {
  words: [Text] = ["page", "", "-", "--", "--why", "-h", "--help", "--version", "-o", "-3", "daily"]
  command: List<Text> = ["export"] + picks.map(pick => words[Int(pick) % words.size])
  beginning = each(
    "f daily",
    "f daily --",
    "f -- daily",
    "-- f daily",
    "--why f daily",
    "f --why daily --",
    "f daily --why --",
  )

  with_slots(1, () => {
    expect run_command("run {beginning} {shlex.join(command)}") == CommandResult {}
    expect Exec.calls == [command]
  })
}

test "a line with no program, or with an unknown option before it, runs nothing" {
  with_slots(1, () => {
    rest = each("", "daily", "daily --", "daily --why", "--wyh daily export", "daily -o -- export")
    expect run_command("run f {rest}").exit_code == 2 and Exec.calls.is_empty()
  })
}

test "an export runs with a warning if its lock has to replace a descriptor" {
  with_slots(1, () => {
    Caller.descriptor.answer_next(:uncopyable)
    expect run_command("run f daily export") == CommandResult {
      stderr: "turns: the export doesn't get your descriptor 3, since its slot's lock is there\n",
    }
  })
}

test "an export that can't run is refused before it waits" {
  with_slots(1, () => {
    Exec.only_scripts = true
    _running = submit("daily")
    expect run_command("run f annual export")
      == CommandResult { exit_code: 125, stderr: "turns: \"annual\" has no agreed share\n" }
    expect run_command("run f daily exprot") == CommandResult {
      exit_code: 127,
      stderr: "turns: can't run exprot: no such file or folder\n",
    }

    expect run_command("run elsewhere daily export").exit_code == 125
    expect charged_seconds("daily") == 0
  })
}

test "a killed export is charged through its last record, and its slot is used again" {
  with_slots(1, () => {
    victim = submit("daily")
    wait(3500ms)
    victim.signal(:kill)
    recorded = saved().account("daily").total
    wait(1m)
    expect_success([submit("weekly")])
    expect saved().account("daily").total == recorded and charged_seconds("daily") == 3
  })
}

test "setting the date changes no charge" {
  with_slots(1, () => {
    process = submit("daily")
    wait(2s)
    scenarios.move_clock(each(-24h, 24h))
    expect_success([process])
    expect charged_seconds("daily") == 10 and saved().account("daily").recent > 9_900_000
  })
}

test "use fades while nothing runs, and across a restart" {
  with_slots(1, () => {
    expect_success([submit("gardens")])
    if each(false, true) {
      wait(1h)
    } else {
      write_file(boot_file, "second")
      scenarios.move_clock(1h)
    }

    expect run_command("status f").stdout.contains("10.0s    5.0s")
  })
}
