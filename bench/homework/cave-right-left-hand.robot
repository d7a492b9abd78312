# Right: keeps its left hand on the wall.
take
while tokens remain
  turn left
  while wall ahead
    turn right
  end
  move
  take
end
