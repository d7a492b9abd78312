# Follows a wall, and misses the rest.
take
while not wall ahead
  move
  take
end
turn right
while tokens remain
  turn left
  while wall ahead
    turn right
  end
  move
  take
end
