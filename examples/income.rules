formula income
  says "Take a third of your fish as coins."
  input fish 0..9
  start with fish / 3, round {down | up | half_up}
