# The setup that the memory scripts share. It has no #! line, so it isn't run by itself.

set -e

# Builds and runs the program on standard input, under this name. It may call peak_memory().
#
# The program is built here, since a script in Stet isn't optimized. It's written to tmp/, since the
# claims are proved for each program in the project, and can't be for an operation that may panic.
measure() {
  mkdir -p tmp
  cat > "tmp/$1.stet" <<END
import unix { Process }
$(cat)

// The most bytes that the process has held so far.
fn peak_memory() -> Int {
  :ok(_, _, peak) = Process.resource_usage() else panic("couldn't read the peak memory")
  peak
}
END
  stet build "tmp/$1.stet" -o "tmp/$1"
  "tmp/$1"
}
