# Forgets its first square, which only matters if it is shut in.
while tokens remain
  turn left
  while wall ahead
    turn right
  end
  move
  take
end
