# Shared by the scripts here. It has no #! line, so it isn't run as a test.

# Checks that exactly $1 lines of the file `out` match the pattern $2.
expect_count() {
  found=$(grep -c -- "$2" out || true)
  [ "$found" = "$1" ] || { echo "expected $1 lines with '$2', but found $found"; exit 1; }
}
