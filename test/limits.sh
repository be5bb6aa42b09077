# The scripts beside this file read it in. It isn't a test itself.

# Use it as in `expect_under 2000 ms 4 < results.txt`. It fails unless there are 4 lines, and each
# ends with a number of ms that's under 2000.
expect_under() {
  awk -v limit="$1" -v unit="$2" -v count="$3" '
    $NF != unit || $(NF - 1) !~ /^[0-9.]+$/ || $(NF - 1) + 0 >= limit + 0 {
      print "not under " limit " " unit ": " $0
      failed = 1
    }
    END {
      if (NR != count) print "expected " count " results, and got " NR
      exit (failed || NR != count)
    }
  '
}
