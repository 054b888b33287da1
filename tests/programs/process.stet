// How much memory this process has, in bytes. It only works on Linux.
import io

// What it's using now.
pub fn resident_bytes() -> Int { status("VmRSS:") }

// The most that it has ever had mapped, used or not. This is what a limit on memory counts.
pub fn peak_bytes() -> Int { status("VmPeak:") }

fn status(name: Str) -> Int {
  for line in io.read("/proc/self/status").utf8_lossy().lines() {
    if line.words().list() is [key, size, "kB"] and key == name and size.to_int() is some(kib) {
      return kib * 1024
    }
  }

  panic("Linux gives each process's size")
}
