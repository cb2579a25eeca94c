// Works out which of one question's choices are the same answer in the two versions.
import ./forms { Choices }
import ./pairs_file { Link }
import ./retyping { Parts }
import ./versions { Both, Version }
import ./wording

// Returns the question's own links, and then each of those for everywhere that applies to it.
pub fn links_for(offered: Both<Choices>, own: [Link], everywhere: [Link]) -> List<Link> {
  var links = copy own, left = copy offered
  for link in own { set_aside(edit left, link) }

  by_wording = left.paper.keys().filter(key => left.online.has(key))
  set_aside(edit left, Both { paper: by_wording, online: by_wording })
  for link in everywhere {
    if Version.all.all(version => link.of(version).all(key => left.of(version).has(key))) {
      set_aside(edit left, link)
      links.push(link)
    }
  }

  links
}

fn set_aside(edit left: Both<Choices>, link: Link) {
  for key in link.paper { left.paper.swap_remove(key) }
  for key in link.online { left.online.swap_remove(key) }
}

// Gives the choices of each link their shared answers. The rest keep their keys, and so are paired
// by wording.
pub fn parts_of(offered: Both<Choices>, links: [Link]) -> Both<Parts> {
  var parts = Both<Parts> { paper: Map(), online: Map() }
  for link in links {
    for on_paper in in_order_offered(link.paper, offered.paper) {
      for online in in_order_offered(link.online, offered.online) {
        shared = wording.joint_key(offered.paper[on_paper], offered.online[online])
        parts.paper.get_or_insert(on_paper, []).push(shared)
        parts.online.get_or_insert(online, []).push(shared)
      }
    }
  }

  for key, _ in offered.paper { _ = parts.paper.get_or_insert(key, [key]) }
  for key, _ in offered.online { _ = parts.online.get_or_insert(key, [key]) }
  parts
}

// So a report doesn't depend on the order that a line lists the parts in.
fn in_order_offered(keys: [Text], offered: Choices) -> List<Text> {
  keys.sorted_by(key => offered.position(key) else panic("a link's choices are offered"))
}
