// Starting and stopping. The scenes on other subjects are in scenes/.
import server/scenarios { run_command }
import ./support/harness { expect_prompt_shutdown, flags, plain_shot, with_server }
import ./support/phone { Phone, photo_of, send }

with scenarios

test "a bad file of keys stops the server from starting, and isn't logged" {
  scenarios.run(main, autostart: false, files: [("couriers", "7 c0ffee\n")], () => {
    result = run_command(flags)
    expect result.exit_code == 2
    expect result.stderr.contains("line 1") and not result.stderr.contains("c0ffee")
  })
}

test "a second server that can't start says why by its exit code, and leaves the first as it was" {
  with_server(() => {
    var rider = plain_shot(1, courier: 18)
    _ = rider.join("wifi")
    _ = send("wifi", rider.piece(0))
    for (other_flags, exit_code) in [
      ("--listen 127.0.0.1:8090 --couriers couriers --data data-2 --photos photos-2", 1),
      ("--listen 127.0.0.1:8091 --couriers couriers --data data --photos photos", 3),
      ("--listen 127.0.0.1:8091 --couriers missing --data data-3 --photos photos-3", 2),
    ] {
      result = run_command(other_flags)
      expect result.exit_code == exit_code and not result.stdout.contains("listening")
    }

    expect send("wifi", rider.open()) == :has([0])
  })
}

test "a shutdown doesn't wait for an upload" {
  with_server(() => {
    var rider = Phone { photo: photo_of(10) }
    _ = rider.join("wifi")
    expect_prompt_shutdown()
  })
}
