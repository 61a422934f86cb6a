// Starting and stopping. The scenes on other subjects are in scenes/.
import server/scenarios { run_command }
import ./support/harness { expect_prompt_shutdown, flags, with_server }
import ./support/phone { Phone, photo_of }

with scenarios

test "a bad file of keys stops the server from starting, and isn't logged" {
  scenarios.run(main, autostart: false, files: [("couriers", "7 c0ffee\n")], () => {
    result = run_command(flags)
    expect result.exit_code == 2
    expect result.stderr.contains("line 1") and not result.stderr.contains("c0ffee")
  })
}

test "a shutdown doesn't wait for an upload" {
  with_server(() => {
    var rider = Phone { photo: photo_of(10) }
    _ = rider.join("wifi")
    expect_prompt_shutdown()
  })
}
