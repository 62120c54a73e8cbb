// Finds a link that leads out of a folder. The limits in package.stet refuse one too, but with
// advice that's meant for a programmer, whichever call follows it. So these links are only read.
import file_details
import io
import system

const max_links = 40  // Linux follows no more, so whoever reads the file reports a loop.

pub fn leads_out(folder: Path, name: Str) -> Bool {
  var reached = List<Text>(), ahead: List<Text> = [name], links = 0
  while links < max_links and not ahead.is_empty() {
    next = ahead.remove(0)
    if next == ".." {
      if reached.pop() is none { return true }
      continue
    }

    reached.push(next)
    path = folder.inside(reached.join("/")) else panic("each name is a plain one")
    if file_details.metadata(path, follow: false)?.kind is not some(:link) { continue }

    _ = reached.pop()
    links += 1
    var target = system.decode_file_name(file_details.link_target(path))
    if target.starts_with("/") {
      target = part_below(folder, target) else return true
      reached.clear()
    }

    ahead = names_in(target) + ahead
  }

  false
}

// Returns the part of an absolute path that's below the folder, if it's there.
fn part_below(folder: Path, absolute: Str) -> Text? {
  target = with_slashes(names_in(absolute))
  real = with_slashes(names_in(io.real_path(folder)))
  if target.strip_prefix(real) is some(rest) { return rest }

  // If the user named the folder by way of a link, the path may take that way too. Their name for
  // it may be relative, so it's looked for anywhere in the path.
  given = with_slashes(names_in(folder.display()).filter(name => name != ".."))

  // A name that's just the end of the real path went through no link. It could then only match some
  // other folder of that name, as "data" would match /backup/data/.
  is_named_by_link = not real.ends_with(given)
  if not is_named_by_link { return none }

  (_, rest) = target.cut_text(given)
  rest
}

fn names_in(path: Str) -> List<Text> {
  path.split('/').filter(name => name is not "" | ".").map(name => copy name)
}

fn with_slashes(names: [Text]) -> Text { "/" + names.map(name => "{name}/").join("") }
