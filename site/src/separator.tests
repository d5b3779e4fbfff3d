test "Tab's separator stays the heading's while a row is typed, whatever the rows' lists use" {
  (separator, other) = each(("\t", ","), ("\t", ";"), (",", ";"), (";", ","), ("|", ","))
  first = each("tag_name", "\n tag_name", "\"Asset\ntag\"_name", "\"Name, full\"_tag")
  rows = "3_c_A_3_1{other}2\n4_d_A_4_1{other}2_\n5_e_A_5_1{other}2_\n6_f_A_6_1{other}2_"
  typed = "7_g_A_7_1{other}2___"
  text = "{first}_rack_slot_needs_services\n{typed[..each(0..=typed.size)]}\n{rows}"
  expect "{Char(to_type(text.replace("_", separator)))}" == separator
}
