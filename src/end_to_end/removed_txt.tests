// The store's removed.txt.
import zone
import server/scenarios { power_loss, read_file, write_file }
import ../main {
  end_session, list, mode_of, muster, put_flushed, removed_log, save_and_rest, save_on_next_run,
  save_unflushed, start_session, with_good_copy,
}
import ../samples { ann, bob, dues, offices, roll }
import ./sets { bugler_removed, cut_in_last_file, cy_removed, dee_replaces_cy, one_kept, original }

test "a kept set's removals are saved below the date, for the user alone" with scenarios {
  with_good_copy(() => {
    save_on_next_run(dee_replaces_cy())
    expect muster("run members").stdout.ends_with(cy_removed)
    expect removed_log() == zone.format("%-d %B %Y, %H:%M UTC\n", Clock.now()) + cy_removed
    expect mode_of("/here/store/removed.txt") == 0o600
  })
}

test "a kept save's removal makes the session SMALLER, and is saved once" with scenarios {
  with_good_copy(() => {
    launcher = start_session()
    save_and_rest(dee_replaces_cy())
    removes_more = each(false, true)
    if removes_more { save_unflushed(cut_in_last_file()) }

    removed = if removes_more { cy_removed + bugler_removed } else { cy_removed }
    result = end_session(launcher, 0)
    expect result.exit_code == 0 and result.stdout.starts_with("SMALLER")
    expect result.stdout.ends_with(
      "{if removes_more { " record" } else { " records" }}\n{one_kept}{removed}"
    )
    expect (removed_log() else "").lines().filter(line => line.starts_with("Removed"))
      == removed.lines()
  })
}

test "removed.txt outlasts the copies, and grows only when a judged set is kept with removals"
    with scenarios {
  with_good_copy(() => {
    save_on_next_run(dee_replaces_cy()[..1])
    expect muster("run members").exit_code == 1 and list(1)?.contains("REMOVED     number") == true
    save_on_next_run(original())
    expect muster("run members").exit_code == 0 and removed_log() is none

    // Someone has left a note there, in an editor that doesn't end its last line.
    write_file("store/removed.txt", "Told the treasurer")
    save_on_next_run(dee_replaces_cy())
    expect muster("run members").exit_code == 0
    log = removed_log() else ""
    expect log.lines() is ["Told the treasurer", _, _] and log.ends_with(cy_removed)
    expect mode_of("/here/store/removed.txt") == 0o600

    put_flushed([roll([ann(), bob()]), dues, offices])
    for _ in 0..11 { expect muster("adopt").exit_code == 0 }
    expect removed_log() == log
  })
}

test "whatever fails, nobody leaves the good copy without being named, and no earlier name is lost"
    with scenarios {
  set_time_limit(120s)
  with_good_copy(() => {
    earlier = each("", "Removed from members.dat: an earlier member\n")
    if earlier != "" { write_file("store/removed.txt", earlier) }

    // The same save is made in a session, or outside one.
    command = each("run members", "recover")
    if command == "recover" {
      put_flushed(dee_replaces_cy())
    } else {
      save_on_next_run(dee_replaces_cy())
    }

    _ = simulate(() => muster(command))
    for _ in 0..2 {
      power_loss()
      log = removed_log() else ""
      expect log.starts_with(earlier)
      if read_file("store/copies/000002/SHA256SUMS") is not none { expect log.contains(cy_removed) }

      expect muster("recover").exit_code is 0 | 1
    }
  })
}
