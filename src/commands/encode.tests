// What `encode` prints for an order, and which orders it refuses.
import server/scenarios { run_command }
import /src/main { failed, in_shop, printed }
import /src/model { model_code }
import ./shop_lists { interleaved_list, list_with_choices, list_without_choices }

test "an order has one code, however it's typed" with scenarios {
  in_shop(list_without_choices, () => {
    expect run_command("encode --left heel --right stitching,sole") == printed("2334N\n")
    expect run_command("encode -r sole -l HEEL -r stitching") == printed("2334N\n")
    expect run_command("encode -l heel -r 'sole, stitching'") == printed("2334N\n")
    expect run_command("encode --both dye") == printed("RRH3D\n")
    expect run_command("encode -l dye -r dye") == printed("RRH3D\n")
  })
}

test "choices follow their repair, in any order and any case" with scenarios {
  order = each(
    "--both 'sole:Natural : rubber' --left 'heel,dye:dark brown' --right dye:black",
    "-r dye:BLACK,sole:rubber:natural -l 'sole:natural:rubber, DYE : Dark Brown ' -l heel",
  )

  in_shop(list_with_choices, () => {
    expect run_command("encode {order}") == printed("24RK47754T\n")
    expect run_command("encode {order} --undecided") == printed("24RK47754T\n")
  })
}

// The proofs begin once the options have been read, so this tries each way to spell them.
test "every mix of the options puts each repair on its own shoe, or is refused" with scenarios {
  (left_flag, right_flag, both_flag) = each(
    ("--left ", "--right ", "--both "),
    ("--left=", "--right=", "--both="),
    ("-l ", "-r ", "-b "),
  )

  choices: List<List<Int>> = [[], [1], [2], [3, 1]]
  left = choices[each(0..choices.size)]
  in_shop(list_without_choices, () => {
    for right in choices {
      for both in choices {
        typed = option(right_flag, right) + option(both_flag, both) + option(left_flag, left)
        outcome = run_command("encode{typed}")
        if typed.is_empty() or both.any(number => left.has(number) or right.has(number)) {
          expect outcome.exit_code == 1 and outcome.stdout == ""
        } else {
          expect outcome == printed("{model_code(left + both, right + both)}\n")
        }
      }
    }
  })
}

fn option(flag: Str, numbers: [Int]) -> Text {
  if numbers.is_empty() { return "" }
  names = ["heel", "sole", "stitching"]
  " {flag}{numbers.map(number => names[number - 1]).join(",")}"
}

test "an order that isn't clear gets no code" with scenarios {
  in_shop(list_without_choices, () => {
    expect run_command("encode")
      == failed(1, "an order needs at least one repair: use --left, --right or --both")
    expect run_command("encode -l heel -r stitch")
      == failed(1, "there's no repair called \"stitch\" in the list")
    expect run_command("encode -l heel,") == failed(1, "there's no repair called \"\" in the list")
    expect run_command("encode -l heel -l heel")
      == failed(1, "\"heel\" is given twice for the left shoe")
    expect run_command("encode -r heel -b heel")
      == failed(1, "\"heel\" is given twice for the right shoe")

    // With a space in place of the comma, the second repair mustn't be dropped.
    spaced = run_command("encode -l heel sole")
    expect spaced.exit_code == 2 and spaced.stdout == ""
  })
}

test "a repair in --both can't be given again for one shoe, even with another choice"
    with scenarios {
  in_shop(interleaved_list, () => {
    expect run_command("encode --both dye:black --right 'dye:dark brown'")
      == failed(1, "\"dye\" is given twice for the right shoe")
  })
}

test "an unanswered question is refused with its choices, unless the order is undecided"
    with scenarios {
  in_shop(list_with_choices, () => {
    expect run_command("encode --left sole:black")
      == failed(1, "\"sole\" on the left shoe needs an answer for \"material\": leather, rubber")
    expect run_command("encode --left sole:rubber:black --right sole:rubber")
      == failed(1, "\"sole\" on the right shoe needs an answer for \"color\": natural, black")
    expect run_command("encode --right dye --both sole")
      == failed(1, "\"sole\" on the left shoe needs an answer for \"material\": leather, rubber")

    expect run_command("encode --undecided --left sole:black --right dye") == printed("5RN8VR\n")
    expect run_command("encode --undecided -l heel -r sole,stitching") == printed("2334N\n")
  })
}

test "a wrong or a repeated choice is refused, even if the order is undecided" with scenarios {
  flag = each("", "--undecided")
  two_materials = "\"sole\" on the left shoe has two answers for \"material\""
  in_shop(list_with_choices, () => {
    for (order, message) in [
      ("-l dye:", "\"dye\" has no choice called \"\""),
      ("-l sole:rubber::black", "\"sole\" has no choice called \"\""),
      ("-l dye:natural", "\"dye\" has no choice called \"natural\""),
      ("-l heel:black", "\"heel\" has no choice called \"black\""),
      ("-l dye:heel", "\"dye\" has no choice called \"heel\""),
      ("-l dye:black,rubber", "there's no repair called \"rubber\" in the list"),
      ("-l :black", "there's no repair called \"\" in the list"),
      ("--both sole:leather:rubber", two_materials),
      ("-l sole:rubber:black:RUBBER", two_materials),
      ("-r sole:natural:black", "\"sole\" on the right shoe has two answers for \"color\""),
      ("-l 'dye:black,dye:dark brown'", "\"dye\" is given twice for the left shoe"),
      ("-r dye:black -b dye:black", "\"dye\" is given twice for the right shoe"),
    ] {
      expect run_command("encode {flag} {order}") == failed(1, message)
    }
  })
}

test "with a list that has no choices, a colon is part of a wrong name" with scenarios {
  name = each("heel:black", "heel:", "lace:a:b")
  in_shop(list_without_choices, () => {
    expect run_command("encode -l heel,{name}")
      == failed(1, "there's no repair called \"{name}\" in the list")
  })
}

test "with a list that has no choices, an order of just such a name is refused too" with scenarios {
  in_shop("1 heel: new heel\n", () => {
    expect run_command("encode --left heel:black")
      == failed(1, "there's no repair called \"heel:black\" in the list")
  })
}
