// What's true of a walk that's still going, on the way to the claims of `scan_drive`.
part of scan

spec fn Walk.extends(self, earlier: Walk) -> Bool {
  earlier.links.is_prefix_of(@links)
    and earlier.found.is_prefix_of(@found)
    and earlier.uncounted.is_prefix_of(@uncounted)
    and earlier.folders_to_visit.is_prefix_of(@folders_to_visit)
    and @drive == earlier.drive
    and @disk == earlier.disk
    and (every folder in earlier.folders_visited { @folders_visited.has(folder) })
    and every key, contents in earlier.already_read { @already_read.get(key) == contents }
}

spec fn Walk.has_met(self, path: [u8]) -> Bool {
  is_kept(path, @found, @links, @uncounted)
    or (any folder in @folders_to_visit { folder.bytes == path })
    or any folder in @folders_visited { folder.bytes == path }
}

spec fn Walk.has_every_name(self) -> Bool {
  every io.Folder.list_names(_, folder) returned names {
    every name in names { @has_met(path_in(folder, name)) }
  }
}

spec fn Walk.adds_only_real_files(self, earlier: Walk) -> Bool {
  (every at, each in @found {
    at < earlier.found.size
      or (is_regular(each, @drive, @disk) and (was_read(each) or @is_known(each)))
  })
    and (every contents, own in @marks {
      earlier.marks.get(contents) == own or were_marked(contents, own)
    })
    and every key, contents in @already_read {
      earlier.already_read.has(key) or has_read(@found, key, contents)
    }
}

spec fn Walk.is_known(self, found: Found) -> Bool {
  found.identity is some(key) and @already_read.get(key) == found.file.contents
}

spec fn has_read(found: [Found], key: Identity, contents: Contents) -> Bool {
  any each in found {
    each.identity == key and each.file.contents == contents and was_read(each)
  }
}
