#!/bin/sh
# Checks that no job's work grows much faster than its size. `stet eval --cost` counts the work, so
# the result doesn't depend on the machine or on how busy it is.
set -eu

status=0

# Expects a job of four times the size to take at most `factor` times the work. One that's
# quadratic would take about 16 times.
expect_growth() {
  job=$1 size=$2 factor=$3
  report=$(stet eval test/costs/workloads.stet --cost "$job(each($size, $((4 * size))))" || true)
  echo "$report" | awk -v job="$job" -v factor="$factor" '
    / => ok [(]all 2 cases[)]$/ { both_ended = 1 }
    /^ *cost for / { work[++count] = $4 }
    END {
      if (!both_ended || count != 2) exit 1
      printf "%s: %.1f times the work, and %s is allowed\n", job, work[2] / work[1], factor
      exit (work[2] > factor * work[1])
    }' || { echo "$report"; status=1; }
}

expect_growth fill_a_wide_book 1000 6
expect_growth turn_over_a_wide_book 1000 6
expect_growth mix_calls_in_a_wide_book 1000 6
expect_growth ask_after_a_long_code_is_gone 500 6
expect_growth store_a_long_code_of_one_symbol 500 6
expect_growth hand_out_codes_in_busy_blocks 1000 6
expect_growth count_a_block_as_it_fills 250 6
expect_growth count_blocks_after_any_change 250 6
expect_growth fill_a_wide_block 1000 6
expect_growth work_among_many_reserved_blocks 1000 6
expect_growth renumber_into_a_busy_block 500 6
expect_growth read_grouped_streams 1000 6
expect_growth read_on_after_each_failure 1000 6

# Multiplying big numbers of four times the size takes nine times the work.
expect_growth count_beside_a_long_code 8000 10
expect_growth mix_calls_on_long_codes 8000 10

exit $status
