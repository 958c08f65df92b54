const noon = Moment.epoch() + 12h

fn archive_named(name: Name, version: u8 = 0) -> Archive {
  Archive { name, size: 5000, digest: [version; 32] }
}

test "an archive that's offered again keeps its progress and its target, unless it has changed" {
  var catalog = Catalog {}
  _ = catalog.begin(archive_named("a"), noon)
  catalog.record_progress("a", 1152, 3s)

  expect catalog.begin(archive_named("a"), noon + 1h)
    == Unfinished { archive: archive_named("a"), due: noon, saved: 1152, yielded: 3s }

  changed = archive_named("a", version: 1)
  for replacing in [none, some(archive_named("a", version: 2))] {
    expect catalog.begin(changed, noon + 1h, replacing) is none
  }

  expect catalog.begin(changed, noon + 1h, replacing: archive_named("a"))
    == Unfinished { archive: changed, due: noon + 1h, saved: 0 }
}

test "a full catalog takes no new archive until one is finished" {
  var catalog = Catalog {}
  for i in 0..max_unfinished { _ = catalog.begin(archive_named("{i}"), noon) }
  expect catalog.begin(archive_named("new"), noon) is none
  expect catalog.begin(archive_named("7"), noon) is not none
  catalog.finish("7", noon)
  expect catalog.begin(archive_named("new"), noon) is not none
}

test "stored archives are listed from the newest" {
  var catalog = Catalog {}
  for i, name in ["b", "c", "a"] {
    _ = catalog.begin(archive_named(name), noon)
    catalog.finish(name, noon + 1m * i)
  }

  expect catalog.latest_stored(2).map(row => row.archive.name) == ["a", "c"]
  expect catalog.stored_as("b") == archive_named("b") and catalog.unfinished.size() == 0
}
