# The adventure again, with the head and the breath read side by side. A turn never breaks a sip or
# a puff. A gesture can't use both groups, so a long puff opens the menu.
switches sip puff left right

group breath sip puff
group head left right

set hold 400ms       # a plain setting is for every group
set head hold 700ms  # this one is for the head alone

mode walk
  puff          -> tap attack
  puff, puff    -> tap jump
  sip           -> tap use
  hold sip      -> toggle run
  hold puff 1s  -> mode menu
  press left    -> hold turn_left
  press right   -> hold turn_right

mode menu
  left          -> tap previous
  right         -> tap next
  hold left     -> mode walk
  puff          -> tap select
  sip           -> tap back
