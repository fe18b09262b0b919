// Walks one drive and reads every file on it. No link is followed.
import file_details
import io
import system
import ./reading
import ./records { File }
import ./uncounted { Reason, Uncounted }

pub type Scan {
  drive: Size,
  pub readonly files: List<File> = [],
  pub readonly uncounted: List<Uncounted> = [],
  folders_to_visit: List<Text> = [],
}

// Fails only if the drive's own folder can't be listed. Trouble below it is kept in the result.
pub fn scan_drive(drive: Size, folder: Path) -> Scan {
  top = io.Folder.open_to_read(folder)
  var scan = Scan { drive }
  scan.visit_folder(top, "")
  while scan.folders_to_visit.pop() is some(path) {
    scan.visit_folder(top, path) catch e { scan.leave_out("{path}/", :unreadable(e.reason)) }
  }

  scan.files.sort_by(file => file.path[..])
  scan
}

// Each name is looked up by itself, since `list` drops those that a damaged disk calls missing.
fn Scan.visit_folder(edit self, top: io.Folder, folder: Str) {
  for name in top.list_names(folder) {
    path = if folder.is_empty() { name } else { "{folder}/{name}" }
    @visit(top, path) catch e { @leave_out(path, :unreadable(e.reason)) }
  }
}

fn Scan.visit(edit self, top: io.Folder, path: Str) {
  metadata = file_details.metadata_in(top, path) else fail top.error(path, :missing)
  match metadata.kind {
    :folder => @folders_to_visit.push(path)
    :file =>
      @files.push(File { drive: @drive, path, contents: reading.read_contents(top.open(path)) })
    :link =>
      @leave_out(path, :link(system.decode_file_name(file_details.link_target_in(top, path))))
    :pipe | :socket | :char_device | :block_device | :unknown => @leave_out(path, :special)
  }
}

fn Scan.leave_out(edit self, path: Str, reason: Reason) {
  @uncounted.push(Uncounted { drive: @drive, path, reason })
}
