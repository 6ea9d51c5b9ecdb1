import ./commands
import ./driver { Pair, date }
import ./model { Deal, last_day }
import ./options { NewPromise, NewReplacement }
import ./words { Refusal }

type Role = joining_word | letter | sign | comma | space | digit | other

table Piece      | text: Str | role: Role {
  and_word       | "and"     | :joining_word
  or_word        | "OR"      | :joining_word
  plus_word      | "Plus"    | :joining_word
  letter         | "ɔ"       | :letter
  ampersand      | "&"       | :sign
  plus_sign      | "+"       | :sign
  comma          | ","       | :comma
  space          | " "       | :space
  no_break_space | "\u{a0}"  | :space
  digit          | "2"       | :digit
  bracket        | "("       | :other
}

// Whether these pieces, which follow a letter, begin a second count.
fn has_second_count(pieces: [Piece]) -> Bool {
  var previous = Role.letter, joiner: Role? = none
  for piece in pieces {
    if piece.role is :digit
        and joiner is some(role)
        and (role is not :comma or previous is :space) {
      return true
    }

    joiner = match piece.role {
      :space => joiner
      :sign | :comma => piece.role
      :joining_word if previous is not :letter | :joining_word => piece.role
      else => none
    }

    previous = piece.role
  }

  false
}

test "goods are refused just if their unit begins a second count" {
  var pair = Pair {}
  pair.start_agreement()
  pair.take_step(1, :promise(Deal { by: :musa, to: :fatu, unit: :leones, amount: 3 }))
  is_replacement = each(false, true)

  var endings: List<List<Piece>> = [[]]
  for _ in 0..4 {
    endings = endings.flat_map(start => Piece.all.map(piece => start + [piece]))
  }

  for pieces in endings {
    goods = Quantity { amount: 6, unit: "hoes{pieces.map(piece => piece.text).join("")} axes" }
    var book = copy pair.book, is_refused = false
    _ = (if is_replacement {
      new = NewReplacement { goods, agreed_by: ["Musa", "Fatu"], on: none }
      leone = Quantity { amount: 1, unit: "leone" }
      commands.replace_goods(
        edit book,
        Reference { agreement: 1, entry: 1 },
        leone,
        new,
        date(last_day),
      )
    } else {
      new = NewPromise {
        by: "Musa",
        to: "Fatu",
        give: goods,
        act: none,
        after: [],
        due: none,
        within: none,
      }

      commands.add_promise(edit book, 1, new, date(last_day))
    }) catch Refusal(_) {
      is_refused = true
    }

    expect (goods.unit, is_refused) == (goods.unit, has_second_count(pieces))
  }
}
