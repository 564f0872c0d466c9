# The scoring rules of Harbor Lights, a made-up game.

formula catch
  says "Score half your fish, plus your lighthouse bonus. A storm doubles your score."
  input fish 0..12 "fish in your hold"
  input bonus 0..3 "lighthouse bonus"
  input storm yes/no "there is a storm"
  rounding usual = {down | up | half_even}

  start with fish
  halve, maybe: round usual  # Is the half rounded at once, or only at the end?
  any order                  # Does the storm double the bonus too?
    add bonus
    if storm: double
  end
  round usual

formula market
  says "Sell crabs and eels at half a coin each. Lose a third of your debt."
  input crabs 0..6
  input eels 0..6
  input debt 0..9
  rounding usual = {down | up | half_up}

  # Is each kind rounded, or only the total?
  start with {round(crabs / 2, usual) + round(eels / 2, usual) | round((crabs + eels) / 2, usual)}
  subtract round(debt / 3, usual)
  maybe: at least 0

formula festival
  says "Each lantern doubles your tile's points."
  input points 1..5
  input lanterns 0..2

  # Do two lanterns give four times the points, or three times?
  start with points
  if lanterns >= 1: double
  if lanterns >= 2: {double | add points}
