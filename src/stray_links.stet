// Judges the symbolic links, once all the drives have been scanned.
import ./links { Link }
import ./scan { Scan }
import ./uncounted { Reason, Uncounted }

// Lists every link that a scan met, as stray or not.
pub fn judge_links(scans: [Scan]) -> List<Uncounted> {
  claim lists_links(result, scans)

  scans.flat_map(each => each.links.map(link => account_for(link, scans)))
}

pub spec fn lists_links(uncounted: [Uncounted], scans: [Scan]) -> Bool {
  every each in scans {
    every link in each.links {
      any listed in uncounted { stands_for(listed, link, scans) }
    }
  }
}

spec fn stands_for(listed: Uncounted, link: Link, scans: [Scan]) -> Bool {
  is_surveyed = link.end is some(end) and any each in scans { each.has_surveyed(end) }
  listed.drive == link.drive
    and listed.path == link.path
    and listed.reason == if is_surveyed { :link(link.target) } else { :stray_link(link.target) }
}

// A link is never a copy. It's stray unless it ends at something that one of the scans went
// through.
fn account_for(link: Link, scans: [Scan]) -> Uncounted {
  claim stands_for(result, link, scans)

  is_surveyed = link.end is some(end) and scans.any(each => each.went_through(end))
  reason: Reason = if is_surveyed { :link(link.target) } else { :stray_link(link.target) }
  Uncounted { drive: link.drive, path: link.path, reason }
}
