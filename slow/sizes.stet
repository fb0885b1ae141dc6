// Measures the figures in README.md's table of sizes. It stores a million codes and does one job on
// all of them, so that a run's peak memory is that job's:
//
//   stet build slow/sizes.stet -o tmp/sizes
//   /usr/bin/time -f '%M KB' tmp/sizes tags renumber

import codebook { CodeBook }
import random

table Codes | symbols: Str                       | length: Size {
  dense     | "0123456789"                       | 6
  numbers   | "0123456789"                       | 10
  tags      | "0123456789abcdefghjkmnpqrstvwxyz" | 16
}

type Job = store | list | count | index | reserve | renumber

fn book_of(codes: Codes) -> CodeBook<Int> {
  var book = CodeBook<Int>.new(codes.symbols), rng = random.new(1)
  symbols = codes.symbols.char_list()
  while book.size() < 1_000_000 {
    code = if codes is :dense {
      book.size().zero_pad(codes.length)
    } else {
      Text.from_chars(List.filled_by(codes.length, _ => symbols[rng.below(symbols.size)]))
    }

    if not book.has(code) { book.insert(code, 0) }
  }

  book
}

fn run(job: Job, edit book: CodeBook<Int>, length: Size) {
  blocks = book.symbols().map(symbol => "{symbol}")
  match job {
    :store => {}
    :list => _ = book.entries_in("")
    :count => for block in blocks { _ = book.free_count_in(block, length) }
    :index => for block in blocks { _ = book.indexed_free_count_in(block, length) }
    :reserve => for block in blocks { book.reserve(block) }
    :renumber => book.renumber("", "0")
  }
}

fn main() -> u8 {
  [codes_name, job_name] = Env.args() else return usage()
  codes = Codes.from_name(codes_name.utf8_lossy()) else return usage()
  job = Job.from_name(job_name.utf8_lossy()) else return usage()

  start = Clock.monotonic()
  var book = book_of(codes)
  stored = Clock.monotonic()
  run(job, edit book, codes.length)
  taken = Clock.monotonic() - stored
  Console.print("{book.size()} stored in {(stored - start).ms()} ms, and then {taken.ms()} ms")
  0
}

fn usage() -> u8 {
  Log.line("usage: sizes dense|numbers|tags store|list|count|index|reserve|renumber")
  2
}
