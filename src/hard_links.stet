// Keeps a file that's hard-linked between drives from counting on more than one.
import ./drives { Drive }
import ./records { File }
import ./scan { Found, Identity }
import ./uncounted { Uncounted, leave_out, lists_file }

spec fn first_name(found: [Found], key: Identity) -> File? {
  at = found.find_where(each => each.identity == key) else return none
  found[at].file
}

pub spec fn is_first(found: [Found], at: Int) -> Bool {
  each = found.get(at) else return false
  key = each.identity else return true
  first_name(found, key) is some(first) and first.drive == each.file.drive
}

// Drives that share a disk can have hard links to one file. Only the first of them has a copy.
pub fn without_shared_links(
  found: [Found],
  drives: [Drive],
  edit uncounted: List<Uncounted>,
) -> List<File> {
  claim (old uncounted).is_prefix_of(uncounted)
  claim every file in result {
    any at, each in found { each.file == file and is_first(found, at) }
  }

  claim every at, each in found {
    if is_first(found, at) { result.has(each.file) } else { lists_file(uncounted, each.file) }
  }

  var files = List<File>(), first_names = Map<Identity, File>()
  for done, Found { file, identity } in found {
    invariant every key: Identity { first_names.get(key) == first_name(found[..done], key) }

    invariant every at, each in found[..done] {
      if is_first(found, at) { files.has(each.file) } else { lists_file(uncounted, each.file) }
    }

    if identity is some(key) {
      first = first_names.get_or_insert(key, file)
      if first.drive != file.drive {
        uncounted.push(leave_out(file, :hard_link(drives[first.drive].path_of(first.path))))
        continue
      }
    }

    files.push(file)
  }

  files
}
