import ./helpers { planned }
import ./sketch { read_yard }

fn is_suspect(sweater: Str, word: Str) -> Bool {
  might_be_rude(read_yard(sweater, "...... {word.pad_end(6, '.')} ...... @<<<<<"))
}

test "a yard is suspect if her letters would spell a listed word, across or down" {
  expect is_suspect("XXCXX", "_RAP") and not is_suspect("XXTXX", "_RAP")
  expect might_be_rude(read_yard("XC", "_.. R.. A.. P.. @<<"))
}

test "a listed word that her letters finish is no matter as part of a longer one" {
  expect not is_suspect("XXCXX", "S_RAP") and not is_suspect("XXSXX", "BAS_")
}

test "a yard isn't suspect if one segment would have to lie in two gaps" {
  expect is_suspect("XSSXX", "PI__") and not is_suspect("XSXXX", "PI__")
}

test "a yard is suspect only if two letters can lie as far apart as their gaps" {
  expect ["CRXXX", "RCXXX", "CXXRX"].all(sweater => is_suspect(sweater, "__AP"))
  expect not is_suspect("CXRXX", "__AP")
  expect is_suspect("CXXPX", "_RA_") and not is_suspect("CPXXX", "_RA_")
}

test "a yard is suspect even if only a plan that she can't reach would spell the word" {
  yard = read_yard("XC", "_RAP #### .@<<")
  expect spelling.spelling(:planned(planned(yard, 2, 1, 1, "")), yard.lines[0]) == "CRAP"
  expect might_be_rude(yard)
}

test "a yard is suspect if a listed word is anywhere in its sweater, read either way" {
  for sweater in ["NIGXX", "XNIGX", "XXNIG", "GINXX", "XXGIN", "WHORE", "EROHW"] {
    expect (sweater, is_suspect(sweater, "D_Z")) == (sweater, true)
  }

  expect not is_suspect("NIXGX", "D_Z") and not is_suspect("IGXXN", "D_Z")
}

test "a yard is suspect if a listed word is in an unbroken run of its blocks, across or down" {
  expect ["_RAPE", "B_ASS", "ABO__", "_LASSO"].all(word => is_suspect("XXXXX", word))
  expect might_be_rude(read_yard("XX", "..._ ...A ...S @<<S"))
  expect not is_suspect("XXXXX", "AS_S") and not is_suspect("XXXXX", "_SSA")
}
