// Why each value has just one form in lowest terms.
part of fraction

proof fn common_factor_scales(top: Int, bottom: Int, scale: Int) {
  require top >= 0, bottom >= 0, scale > 0
  decreases bottom
  claim common_factor(top * scale, bottom * scale) == common_factor(top, bottom) * scale

  if bottom > 0 { common_factor_scales(bottom, top % bottom, scale) }
}

proof fn signed_common_factor_scales(top: Int, bottom: Int, scale: Int) {
  require bottom >= 0, scale > 0
  claim common_factor(top * scale, bottom * scale) == common_factor(top, bottom) * scale

  if top < 0 { common_factor_scales(-top, bottom, scale) }
}

proof fn dividing_gives_lowest_terms(top: Int, bottom: Int, divisor: Int) {
  require bottom > 0, divisor > 0, top % divisor == 0, bottom % divisor == 0
  require divisor == common_factor(top, bottom)
  claim common_factor(top / divisor, bottom / divisor) == 1

  signed_common_factor_scales(top / divisor, bottom / divisor, divisor)
}

// Any way of writing a value is its lowest terms, scaled by the common factor.
proof fn is_multiple_of_lowest_terms(top: Int, bottom: Int, low_top: Int, low_bottom: Int) {
  require bottom > 0, low_bottom > 0, low_top * bottom == top * low_bottom
  require common_factor(low_top, low_bottom) == 1
  claim bottom == low_bottom * common_factor(top, bottom)
  claim top == low_top * common_factor(top, bottom)

  signed_common_factor_scales(top, bottom, low_bottom)
  signed_common_factor_scales(low_top, low_bottom, bottom)
}

proof fn lowest_terms_are_unique(
  top: Int,
  bottom: Int,
  divisor: Int,
  low_top: Int,
  low_bottom: Int,
) {
  require bottom > 0, low_bottom > 0, low_top * bottom == top * low_bottom
  require common_factor(low_top, low_bottom) == 1
  require divisor > 0, divisor == common_factor(top, bottom)
  claim low_top == top / divisor and low_bottom == bottom / divisor

  is_multiple_of_lowest_terms(top, bottom, low_top, low_bottom)
}
