// Commands that meet a bad disk, a crash or a power loss.
import server/scenarios { DiskFault, set_disk_fault, wait, write_bytes }
import ./helpers { audited_import, command, log_in, numbers_of, restart, send, with_meter }

with scenarios

test "what was confirmed survives a power loss" {
  with_meter("06:40:00", () => {
    command(["LOAD 1200 0", "RUN 1300"])
    history = send("before", "INTERVALS 1 10")
    restart(:power_cut)
    expect send("after", "INTERVALS 1 10") == history
    expect send("after", "TOTALS").contains("total tariff=shoulder import_wh=33 export_wh=0")
    expect send("after", "TOTALS").ends_with(
      "end=2027-06-01T07:01:41Z tariff=shoulder import_wh=33 export_wh=0 flags=partial,outage"
    )
  })
}

test "a command that can't be saved changes nothing, and reads go on" {
  with_meter("06:40:00", () => {
    command(["LOAD 1200 0"])
    totals = send("reader", "TOTALS")
    set_disk_fault(:full)
    expect send("operator", "RUN 900") == "ERR not_saved"
    expect send("reader", "TOTALS") == totals
  })
}

test "when a command may not have been saved, the connection closes and the next line isn't run" {
  (fault, reason) = each((DiskFault.full, "not_saved"), (DiskFault.error, "maybe_saved"))
  with_meter("06:40:00", () => {
    set_disk_fault(fault)
    reply = write_bytes("operator", "RUN 900\nSTATUS\n", 10s)
    expect reply.bytes().utf8() == "ERR {reason}\n"
    expect reply.is_closed()
  })
}

// This runs many times, each with a different fault inside `simulate`: a crash, a power loss, a
// full disk or a failed sync, at each write and sync in turn.
test "whatever fails, time passes whole or not at all, and the intervals add up" {
  with_meter("06:40:00", () => {
    command(["LOAD 0 3600", "RUN 50", "LOAD 3600 0", "RUN 100"])
    reply = simulate(() => send("operator", "RUN 1000"))
    match reply {
      "OK 0" => expect audited_import() == 1_100
      "ERR not_saved" => expect audited_import() == 100
      else => expect audited_import() is 100 | 1_100
    }
  })
}

test "the intervals add up while a command whose caller was cut off is still being saved" {
  with_meter("06:40:00", () => {
    command(["LOAD 0 3600", "RUN 50", "LOAD 3600 0", "RUN 100"])
    set_disk_fault(:slow(700ms))
    expect write_bytes("operator", "RUN 1000\n", 100ms).bytes().is_empty()
    scenarios.close("operator")
    imports = List.filled_by(20, _ => audited_import())
    expect imports.is_sorted() and imports.all(it => it is 100 | 1_100)
    expect imports.first() == 100 and imports.last() == 1_100
  })
}

test "whatever fails, a correction and a close lose nothing, and a retry makes one bill" {
  with_meter("06:40:00", () => {
    command(["LOAD 3600 0", "RUN 400"])
    reply = simulate(() => {
      _ = send("operator", "SETCLOCK 2027-06-01T06:00:00Z")
      send("operator", "CLOSE 1")
    })

    log_in("retrier")
    bill = send("retrier", "CLOSE 1")
    if reply.starts_with("OK") { expect bill == reply }
    expect numbers_of(bill, "usage", "import_wh").sum() == 400 and audited_import() == 400
    expect send("retrier", "STATUS").contains(" period=2 ")
  })
}

test "whatever fails while it runs by itself, an interval that was read stays as it was" {
  with_meter("06:40:00", speed: 900, () => {
    wait(1s)
    seen = simulate(() => {
      wait(1s)
      send("reader", "INTERVALS 1 1000")
    })

    later = send("auditor", "INTERVALS 1 1000")
    expect later.starts_with("OK ")
    for record in seen.lines().filter(line => line.starts_with("interval ")) {
      expect later.contains(record)
    }
  })
}
