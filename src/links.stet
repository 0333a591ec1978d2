// The symbolic links that a path goes through.
import file_details
import io
import system

// The system itself follows no more than this, so a path that has been opened can't have more.
const max_links = 40

// Follows the path a name at a time, and returns each link on the way, to a folder or to a file.
pub fn on_the_way(path: Path) -> List<io.Stat> {
  var links = List<io.Stat>(), reached = "", rest = path.display()
  while not rest.is_empty() {
    // `reached` goes through no link, so a `..` after it means just what it does to the system.
    (name, after) = rest.cut('/')
    place = system.any_path("{reached}{name}")
    if name != "" and io.stat_no_follow(place) is some(stat) and stat.kind is :link {
      if links.size == max_links { fail io.error(path, :invalid) }
      links.push(stat)
      target = system.decode_file_name(file_details.link_target(place))
      if target.starts_with("/") { reached = "" }
      rest = "{target}/{after else ""}"
    } else {
      reached = "{reached}{name}/"
      rest = after else ""
    }
  }

  links
}
