// The symbolic links that a path goes through.
import file_details
import io
import system

// The system itself follows no more than this, so a path that has been opened can't have more.
const max_links = 40

// Follows the path a name at a time, and returns each link on the way, to a folder or to a file.
pub fn on_the_way(path: Path) -> List<io.Stat> {
  var links = List<io.Stat>(), reached = "", rest = path.display()
  while not rest.is_empty() {
    (name, after) = rest.cut('/')
    if name != "" and link_at(system.any_path("{reached}{name}")) is some((stat, target)) {
      if links.size == max_links { fail io.error(path, :invalid) }
      links.push(stat)
      if target.starts_with("/") { reached = "" }
      rest = "{target}/{after else ""}"
    } else {
      reached = "{reached}{name}/"
      rest = after else ""
    }
  }

  links
}

// The runtime won't show those in /proc, such as /proc/self. They're left for the system to follow.
fn link_at(place: Path) -> (io.Stat, Text)? {
  {
    stat = try io.stat_no_follow(place)
    if stat.kind is not :link { return none }
    (stat, system.decode_file_name(file_details.link_target(place)))
  } catch io.Error { reason: :denied, .. } {
    return none
  }
}
