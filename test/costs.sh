#!/bin/sh
# Checks that no job's work or memory grows much faster than its size. `stet eval --cost` counts
# them, so the result doesn't depend on the machine or on how busy it is.
set -eu

status=0

# Expects a job of four times the size to take at most `factor` times the work, or the memory if
# that's asked for. One that's quadratic would take about 16 times.
expect_growth() {
  job=$1 size=$2 factor=$3 measure=${4:-work}
  report=$(stet eval test/support/workloads.stet --cost "$job(each($size, $((4 * size))))" || true)
  echo "$report" | awk -v job="$job" -v factor="$factor" -v measure="$measure" '
    / => ok [(]all 2 cases[)]$/ { both_ended = 1 }
    /^ *cost for / { cost[++count] = measure == "memory" ? $9 : $4 }
    END {
      if (!both_ended || count != 2) exit 1
      printf "%s: %.1f times the %s, and %s is allowed\n", job, cost[2] / cost[1], measure, factor
      exit (cost[2] > factor * cost[1])
    }' || { echo "$report"; status=1; }
}

expect_growth fill_a_wide_book 1000 6
expect_growth turn_over_a_wide_book 1000 6
expect_growth mix_calls_in_a_wide_book 1000 6
expect_growth ask_after_a_long_code_is_gone 500 6
expect_growth store_a_long_code_of_one_symbol 500 6
expect_growth hand_out_codes_in_busy_blocks 1000 6
expect_growth count_a_block_as_it_fills 250 6
expect_growth count_blocks_after_any_change 250 6
expect_growth fill_a_wide_block 1000 6
expect_growth work_among_many_reserved_blocks 1000 6
expect_growth renumber_into_a_busy_block 500 6
expect_growth refuse_to_renumber_onto_a_busy_block 100 6
expect_growth refuse_to_renumber_whatever_is_in_the_way 50 6
expect_growth read_grouped_streams 1000 6
expect_growth read_on_after_each_failure 1000 6
expect_growth count_at_each_prefix 100 6 memory

# Multiplying big numbers of four times the size takes nine times the work.
expect_growth count_beside_a_long_code 8000 10
expect_growth mix_calls_on_long_codes 8000 10

exit $status
