import ../../share/samples { rows_of }

expect rows_in_words(rows_of("5C 3L 3L 2L"))
  == "5 crosswise, then 2 rows of 3 lengthwise, then 2 lengthwise"
