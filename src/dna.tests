expect spell(parse("  1 acgu\r\n 5 NRy")) == "ACGTNRY"
expect parse("AC-GT") fails NotDna { char: '-' }
expect spell(opposite(parse("AACGTN"))) == "NACGTT"

test "letters read back as they're spelled" (letters: List<Base>) {
  expect parse(spell(letters)) == letters
}

test "an uncertain letter pairs with the partners of all that it could be" {
  base = each(Base.all)
  (one, partner) = each((Base.a, Base.t), (Base.t, Base.a), (Base.c, Base.g), (Base.g, Base.c))
  expect ((base.could_be & one.could_be) != 0)
    == ((complement(base).could_be & partner.could_be) != 0)
}
