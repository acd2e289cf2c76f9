// A school day is drawn as S and a closed day as a dot. In the answer, x is a day for the job.
fn placed(gap: Gap, last_done: Int, is_big: Bool, days: Str) -> Text {
  is_due = place(Rhythm { gap, last_done, is_big }, days.bytes.map(day => day == 'S'))
  is_due.map(due => if due { "x" } else { "-" }).join("")
}

test "an ordinary job waits its whole gap, whether or not school is open" {
  expect placed(1, -1, false, "SSSSS..S") == "xxxxxxxx"
  expect placed(3, -1, false, "SSSSS..SS") == "--x--x--x"
  expect placed(30, -1, false, "SSSSS..S") == "--------"
}

test "a big cleaning that would fall on Sunday is pulled to Friday" {
  expect placed(7, -1, true, "SSSSS..SSSSS..S") == "----x------x---"
}

test "a long holiday starts with a clean cage, and the host cleans only when it's due" {
  expect placed(7, -3, true, "SSSSS................S") == "----x------x------x---"
}

test "pulling a cleaning forward doesn't put two on days in a row" {
  // The cleanings would be on Thursday, Thursday and Friday.
  expect placed(7, -4, true, "SSSSS..SSSSS.......S") == "---x---x---x------x-"
  expect placed(3, -3, true, "SSSSS..S") == "x-x-x--x"
}

type ShortGap = Int where 1 <= it <= 9

test "an ordinary job is done no more often than it has to be" (
  gap: ShortGap,
  is_open: List<Bool>,
) {
  for day, is_due in place(Rhythm { gap, last_done: -1, is_big: false }, is_open) {
    expect is_due == ((day + 1) % gap == 0)
  }
}

test "hosts get the fewest big cleanings possible, on every calendar of twelve days" {
  for pattern in 0..1024 {
    days = "S{pattern.to_radix(2, 10).replace("1", "S").replace("0", ".")}S"
    for gap in 1..=5 {
      // However they're placed, a break needs a cleaning for each whole gap that fits in it.
      unavoidable = days.split('S').map(closed => closed.size / gap).sum()
      for last_done in -gap..0 {
        jobs = placed(gap, last_done, true, days)
        var at_home = 0
        for day, job in jobs.bytes {
          if job == 'x' and days[day] == '.' { at_home += 1 }
        }

        expect at_home == unavoidable
      }
    }
  }
}

test "placing a big cleaning again from a later school day doesn't move it" {
  for pattern in 0..1024 {
    days = "S{pattern.to_radix(2, 10).replace("1", "S").replace("0", ".")}S"
    for gap in 1..=7 {
      for last_done in -gap..0 {
        jobs = placed(gap, last_done, true, days)
        for from, day in days.bytes {
          if day != 'S' { continue }
          latest = jobs[..from].find_last('x') else last_done
          expect placed(gap, latest - from, true, days[from..]) == jobs[from..]
        }
      }
    }
  }
}
