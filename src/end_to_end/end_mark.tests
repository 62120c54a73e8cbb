// Files that end with a Ctrl-Z, and perhaps with padding.
import server/scenarios { power_loss }
import ../main {
  good_copy, list, muster, put_flushed, removed_log, save_on_next_run, set_in, with_files,
  with_good_copy,
}
import ../samples { dee }
import ./sets { cut_in_dues, original }

// The files as a DOS program leaves them.
fn with_mark(texts: [Text], padding: Str) -> List<Text> {
  texts.map(text => "{text}\u{1a}{padding}")
}

test "whatever fails, a copy, an incident and a restore keep the end mark and its padding"
    with scenarios {
  with_files(() => {
    good = with_mark(original(), "\0\0old\n\u{1a}")
    put_flushed(good)
    expect muster("adopt").exit_code == 0

    // The last file differs only in its padding.
    cut = with_mark(cut_in_dues(), "\u{1a}new\n\0")
    put_flushed(cut)
    _ = simulate(() => muster("recover"))
    expect muster("recover").exit_code is 0 | 1
    power_loss()
    expect set_in("store/copies/000001/files") == good and set_in("data") == good
    expect set_in("store/incidents/000001/files") == cut and list(2) is none
  })
}

test "a save that changes only the end mark or its padding is kept, and is on no list"
    with scenarios {
  with_good_copy(() => {
    for set in [with_mark(original(), ""), with_mark(original(), dee()), original()] {
      save_on_next_run(set)
      expect muster("run {each("members", "crashing")}").stdout.starts_with("WHOLE")
      expect good_copy() == set and set_in("data") == set
    }

    expect list(1) is none and removed_log() is none
  })
}

test "a save that changes only an end mark and stops early is undone, like a new order"
    with scenarios {
  with_good_copy(() => {
    save_on_next_run(with_mark(original(), "")[..2])
    expect muster("run members").exit_code == 1
    expect list(1)?.contains("No record differs") == true and set_in("data") == original()
  })
}
