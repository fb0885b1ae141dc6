// Finds the code that a text starts with.

part of tree

// How a text starts: with a code, with only part of one, or with neither.
pub type Start = code | unfinished | unknown

// Also returns as much of the text as the tree has, which is the code if there is one. It looks no
// further into the text than that.
pub fn Tree.start_of(self, text: Str) -> (Start, Str) {
  from text

  spec input = word_of(text)

  claim text.starts_with(result.1)
  claim if result.0 is :code { @has_code(word_of(result.1)) }
  claim every word: List<Char> {
    if @has_code(word) and word.is_prefix_of(input) { result.0 is :code }
  }

  claim if result.0 is :unfinished {
    any word: List<Char> { @has_code(word) and input.is_prefix_of(word) }
  }

  claim if result.0 is :unknown {
    every word: List<Char> {
      if @has_code(word) { not clash(word, input) }
    }
  }

  id = @follow(text)
  proof only_the_stop_can_begin(self, input, id)
  proof codes_that_clash_are_counted(self, input, id)

  followed = text.first_chars(@nodes[id].depth)
  (@start_at(id, is_all_read: followed.size == text.size), followed)
}

// Says how a text would start without its grouping, and how many bytes it took to find that out.
// The other characters of those bytes are left in `symbols`, so it has the code if there is one.
pub fn Tree.start_of_grouped(self, text: Str, edit symbols: Text) -> (Start, Size) {
  claim result.1 <= text.size and text.is_boundary(result.1)
  claim symbols.bytes == @alphabet.ungrouped(text.bytes[..result.1])
  claim (result.0 is :code) == @has_code(word_of(symbols))
  claim if result.0 is :unfinished {
    result.1 == text.size
      and any word: List<Char> { @has_code(word) and word_of(symbols).is_prefix_of(word) }
  }

  claim if result.0 is :unknown {
    every word: List<Char> {
      if @has_code(word) { not clash(word, word_of(symbols)) }
    }
  }

  symbols.clear()
  var id = root, end: Size = 0
  for character in text.chars {
    invariant end <= text.size and text.is_boundary(end) and _rest == text[end..]
    invariant symbols.bytes == @alphabet.ungrouped(text.bytes[..end])
    invariant @is_in_use(id) and @nodes[id].word == word_of(symbols) and not @nodes[id].is_code()

    proof alphabet.ungrouping_takes_a_character(@alphabet, text, end, character)
    end += character.utf8_size()
    if @alphabet.is_grouping(character) { continue }

    symbols.push_char(character)
    prove word_of(symbols) == @nodes[id].word + [character]
    proof a_child_adds_its_symbol(self, id, character)
    id = @nodes[id].children.get(character) else {
      proof codes_that_clash_are_counted(self, word_of(symbols), id)
      return (@start_at(id, is_all_read: false), end)
    }

    if @nodes[id].is_code() { return (@start_at(id, is_all_read: end == text.size), end) }
  }

  proof codes_that_clash_are_counted(self, word_of(symbols), id)
  (@start_at(id, is_all_read: true), end)
}

// Says how a text starts, given the node where it stops, and whether it ends there. A node that has
// only reserved prefixes below it leads to no code.
fn Tree.start_at(self, stop: NodeId, is_all_read: Bool) -> Start {
  if @nodes[stop].is_code() { return :code }
  if is_all_read and @code_counts[stop] > 0 { :unfinished } else { :unknown }
}
