// Birds are named through the alphabet, like storms, so that loft mates seldom share an initial.
import ./records { Id, Record }

const cock_names: List<Text> = words("""
  Alfie Basil Cedric Digby Edgar Felix Gus Hugo Ivor Jasper Kit Lionel Monty
  Ned Otto Percy Quill Rufus Sid Toby Ulric Victor Walter Xavier Yorick Zeke
  Amos Bruno Clive Duke Ernie Fergus Giles Horace Igor Jonah Kasper Lenny Milo
  Nigel Oscar Pablo Quincy Remy Silas Titus Uri Vince Wilbur Xerxes Yuri Ziggy
  Archie Boris Cosmo Dexter Elmer Floyd Gordon Hector Ike Jules Klaus Ludo Morris
  Noah Olaf Pip Quinn Rollo Stan Tucker Ugo Vernon Wally Xeno Yann Zoltan
  """)

const hen_names: List<Text> = words("""
  Ada Bess Clara Dot Edith Flora Greta Hattie Ivy June Kitty Lottie Mabel
  Nell Olive Polly Queeny Rosa Sadie Tilly Una Vera Winnie Xenia Yvette Zelda
  Agnes Bonnie Cora Daisy Elsie Fern Gwen Hazel Iris Joy Kay Lulu Maud
  Nora Opal Peggy Quilla Ruth Sybil Tess Ursula Violet Wanda Xia Yara Zoe
  Alma Betsy Cleo Dora Enid Freda Gilda Hilda Ida Josie Kira Lena Mavis
  Nina Odile Prue Quinta Rita Stella Trudy Ulla Vita Wilma Ximena Yoko Zara
  """)

fn words(text: Str) -> List<Text> { text.words().map(word => "{word}") }

// When the names run out they come round again, as Ada2, Ada3 and so on.
pub fn name(records: [Record], id: Id) -> Text {
  names = if records[id].sex is :cock { cock_names[..] } else { hen_names[..] }
  round = 1 + id / names.size
  "{names[id % names.size]}" + if round == 1 { "" } else { "{round}" }
}

// Finds a bird, perched or sold, whatever the case of the letters.
pub fn find(records: [Record], typed: Str) -> Id? {
  claim if result is some(id) {
    id < records.size and name(records, id).equals_no_case_ascii(typed)
  }

  for id in 0..records.size {
    if name(records, id).equals_no_case_ascii(typed) { return id }
  }

  none
}
