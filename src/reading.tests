import system { FakeDisk }
import tasks

with Fs, Disk, FileInfo, FileControl = FakeDisk.new()

// Its bytes may be partly old and partly new, or only the beginning of what it now holds.
test "a file that's written while it's read gives no reading" {
  size = 300_000
  Fs.write_file("photo", "x".repeat(size))
  expect tasks.sleep(1s) == :woke
  at = each(0, size - 1, size)
  (reason, _) = tasks.all(
    () => {
      _ = read_whole(io.open("photo")) catch e { return some(e.reason) }
      none
    },
    () => {
      while Disk.read_at_yielding.calls.is_empty() { _ = tasks.yield_now() }
      io.open_to_write("photo").write_at(at, "y")
    },
  )

  expect reason == :changed
}
