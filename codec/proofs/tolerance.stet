part of tolerance

proof fn multiplying_divides(divider: Divider, biased: u16) {
  spec high = (2 * Int(biased) * Int(divider.reciprocal)) >> 16

  require biased < narrow_limit

  claim high >> divider.shift == biased / step_size(divider.tolerance)

  (step, unit) = (step_size(divider.tolerance), Int(32_768) << divider.shift)
  product_is_near_the_quotient(biased, step, divider.reciprocal, unit)
}

proof fn product_is_near_the_quotient(number: Int, step: Int, reciprocal: Int, unit: Int) {
  require 0 <= number < narrow_limit, step > 0, 0 <= reciprocal * step - unit < unit / 32_768
  claim number / step * unit <= number * reciprocal < (number / step + 1) * unit
}

proof fn bias_is_whole_steps(error: Int, step: Int, steps: Int) {
  require step > 0, error + steps * step >= 0
  claim (error + steps * step) / step - steps == error.floor_div(step)
}
