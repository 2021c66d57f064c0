import ./sample_cells { cells_of }

test "each ? has an entry, which lists six candidates at most" {
  expect text([cells_of("A EB _ _YXVKL HUMN_XA ABCDEFGHIJKLMNOPQRSTUVWXYZ_")]) == """
    line 1.1: A?_???
    doubt 1.1.2: E B
    doubt 1.1.4: _ Y X V K L
    doubt 1.1.5: H U M N _ X +1
    doubt 1.1.6: A B C D E F +21

    """
}

test "only sure blanks are dropped, and only from a line's end" {
  expect text([cells_of("_ A _ B _ _")]) == "line 1.1: _A_B\n"
  expect text([cells_of("A _ _V _")]) == "line 1.1: A_?\ndoubt 1.1.3: _ V\n"
}

test "lines go column by column, and keep their numbers when others are left out" {
  blank = "_ ".repeat(13)
  lines = [
    cells_of("{blank} {"A ".repeat(13)} B"),
    cells_of("C {"_ ".repeat(12)} {blank}"),
    cells_of("{blank} _ DO {"_ ".repeat(11)} _ E"),
  ]
  expect text(lines) == """
    line 1.2: C
    line 2.1: AAAAAAAAAAAAA
    line 2.3: _?
    doubt 2.3.2: D O
    line 3.1: B
    line 3.3: _E

    """
}

test "a blank sheet has no edition" {
  expect text([cells_of("_ ".repeat(each(0, 1, 13, 14)))]) == ""
  expect text([]) == ""
}
