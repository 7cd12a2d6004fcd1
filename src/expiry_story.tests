// Overrides that expire, on time or after downtime, through the real main.
import server/scenarios { count_writes_containing, move_clock, run_command, wait }
import ./site { run_once, save, text, with_site, write, write_and_run }

test "each run unwinds what has expired" with scenarios {
  with_site("t = 21\n", () => {
    write_and_run("t = 24 # expires 12:00\n")
    write_and_run("t = 26 # expires in 1h\n")
    wait(2h)
    run_once()
    expect text() == "t = 24 # expires 2027-01-08 12:00\n"
    wait(1h)
    run_once()
    expect text() == "t = 21\n"
  })
}

test "after downtime, no expired value is ever written" with scenarios {
  with_site("t = 21\n", () => {
    write_and_run("t = 24 # expires 12:00\n")
    write_and_run("t = 26 # expires 10:00\n")
    wait(5h)
    before = count_writes_containing("t = 24")
    run_once()
    expect text() == "t = 21\n" and count_writes_containing("t = 24") == before
  })
}

test "a permanent edit during downtime stands" with scenarios {
  with_site("t = 21\n", () => {
    write_and_run("t = 24 # expires 12:00\n")
    write(each("t = 22\n", "t = 24\n"))
    edited = text()
    wait(5h)
    run_once()
    expect text() == edited
  })
}

test "an override made during downtime counts from its save" with scenarios {
  with_site("t = 21\n", () => {
    write(each("t = 24 # expires 12:00\n", "t = 24 # expires in 3h\n"))
    wait(5h)
    run_once()
    expect text() == "t = 21\n"
  })
}

test "a file that's dated in the future doesn't make an override last longer" with scenarios {
  with_site("t = 21\n", () => {
    move_clock(100h)
    save("t = 24 # expires in 1h\n")
    move_clock(-100h)
    run_once()
    wait(2h)
    run_once()
    expect text() == "t = 21\n"
  })
}

test "a permanent edit stands, even if its comment says that it has no expiry" with scenarios {
  with_site("t = 21\n", () => {
    write_and_run("t = 24 # expires 22:00\n")
    write("t = 22 # permanent, no expiry\n")
    _ = run_command("once site")
    write_and_run("t = 26 # expires now\n")
    expect text() == "t = 22 # permanent, no expiry\n"
  })
}
