// A hotel's dialing plan, in which a call connects as soon as its last digit is pressed.

import codebook { CodeBook }

fn print_room(plan: CodeBook<Text>) {
  counts = [1, 2, 3].map(length => "{plan.free_count(length)} of length {length}")
  Console.print("Free codes: {counts.join(", ")}")
}

fn assign(edit plan: CodeBook<Text>, name: Str, length: Size) {
  code = plan.suggest(length) else return Console.print("There's no code left for {name}")
  plan.insert(code, name)
  Console.print("{name} gets {code}")
}

fn dial(plan: CodeBook<Text>, keys: Str) {
  var pressed = ""
  for key in keys.chars {
    pressed.push_char(key)
    match plan.recognize(pressed) {
      :unfinished => continue
      :found(entry) => Console.print("{entry.code} rings {entry.value}")
      :unknown => Console.print("{pressed} is a wrong number")
    }

    pressed.clear()
  }
}

fn main() {
  var plan = CodeBook<Text>.new("0123456789")
  plan.insert("0", "Reception")
  plan.insert("911", "Emergency")
  plan.insert("9", "Outside line") catch refusal { Console.print("9 is refused: {refusal}") }
  print_room(plan)

  // These go beside 911, where they cost no shorter codes.
  for room in ["Garden room", "Tower room"] { assign(edit plan, room, 3) }
  print_room(plan)

  Console.print("Reception moves to {plan.lengthen("0", "0")}")
  for desk in ["Concierge", "Porter"] { assign(edit plan, desk, 2) }
  print_room(plan)

  dial(plan, "0193911")
  calls = plan.read("9120002").map(entry => "{entry.value}")
  Console.print("9120002 reads as {calls.join(", ")}")
}
