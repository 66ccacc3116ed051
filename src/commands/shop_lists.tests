// The lists that the tests of several commands use.

pub const sample_list: [u8] = embed "../../repairs.txt"

pub const sample_list_with_choices: [u8] = embed "../../repairs-with-choices.txt"

pub const list_without_choices =
  "1 heel: new heel\n2 sole: new sole\n3 stitching: stitching\n40 dye: dye black\n"

// The choices are out of order, one is numbered below its repair, and "color" has two spellings.
pub const list_with_choices = """
  1 heel: new heel
  2 sole: new sole
  3 stitching: stitching
  14 dye: dye the leather
  choice 18 sole, Color: natural
  choice 17 sole, color: black
  choice 15 sole, material: leather
  choice 16 SOLE, material: rubber
  choice 13 dye, color: black
  choice 20 dye, color: dark brown
  """

// The lines of different repairs, and of different questions, are mixed together.
pub const interleaved_list = """
  2 sole: new sole
  1 heel: new heel
  choice 16 sole, material: rubber
  14 dye: dye the leather
  choice 19 dye, color: black
  choice 17 SOLE, color: black
  choice 15 sole, material: leather
  choice 18 sole, Color: natural
  choice 20 dye, color: dark brown

  """
