# A breath tube and two head switches.
switches sip puff left right

set hold 400ms      # a stroke this long is a hold, and a shorter one is a tap
set gap 250ms       # a pause this long ends a gesture
set together 60ms   # a combination's next switch goes down within this time

mode walk
  puff             -> tap attack
  puff, puff       -> tap jump
  sip              -> tap use
  hold sip         -> toggle run
  press left       -> hold turn_left
  press right      -> hold turn_right
  hold right+puff  -> mode menu

mode menu
  press left       -> tap previous
  press right      -> tap next
  puff             -> tap select
  sip 0ms..1s      -> tap back
  hold sip 1s      -> mode walk
