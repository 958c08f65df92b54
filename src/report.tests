import /share/archive { Archive }
import ./allowance { Allowance, Conditions, Policy }
import ./receiver { Sending }

test "the report shows progress, time spent yielding, and the archives in trouble first" {
  now = Moment.epoch() + 12h
  var catalog = Catalog()
  for (name, time_left) in [
    ("cards", 1h),
    ("loans", 2h),
    ("audit", 3h),
    ("mail", -1s),
    ("fx", 0s),
  ] {
    _ = catalog.begin(Archive { name, size: 400_000_000, digest: [0; 32] }, now + time_left)
  }

  catalog.record_progress("cards", 100_000_000, 75s)
  catalog.record_progress("loans", 390_000_000, 2h)
  expect catalog.choose("loans", :rank(:high), now) and catalog.choose("audit", :rank(:low), now)
  catalog.finish("fx", now)

  var allowance = Allowance(Policy { line_rate: 128_000_000, target: 25ms })
  allowance.adjust(Conditions { queueing: 1500us }, 1_000_000)
  sending = Map.of_pairs<archive.Name, Sending>([
    ("cards", Sending { share: 400_000, pace: :bytes_a_second(300_000) }),
    ("loans", Sending { share: 100_000, pace: :bytes_a_second(1000) }),
  ])

  expect of(catalog, Overview { allowance, queueing: 1500us, yielded: 3h, sending }, Set(), now)
    == """
      line: the line is clear
      queueing: 1.5 ms, with a target of 25.0 ms
      allowance: 500.0 kB/s of 128.0 MB/s
      yielded: 3h00m since the server started
      archives: 4 unfinished, 3 in trouble

      ARCHIVE  OUTLOOK                SAVED      SIZE       SHARE   TO GO  TARGET                YIELDED  RANK
      mail     MISSED                    0%  400.0 MB           -       -  1970-01-01T11:59:59Z       0s  normal
      loans    WILL MISS                97%  400.0 MB  100.0 kB/s   2h46m  1970-01-01T14:00:00Z    2h00m  high
      audit    WILL MISS (no sender)     0%  400.0 MB           -       -  1970-01-01T15:00:00Z       0s  low
      cards    on time                  25%  400.0 MB  400.0 kB/s  16m40s  1970-01-01T13:00:00Z    1m15s  normal
      fx       stored on time          100%  400.0 MB           -       -  1970-01-01T12:00:00Z       0s  -

      """
}
