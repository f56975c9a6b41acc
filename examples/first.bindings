switches puff
mode walk
  puff        -> tap attack
  puff, puff  -> tap jump
  hold puff   -> hold run
