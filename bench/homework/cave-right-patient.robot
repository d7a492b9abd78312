# Right: turns on the spot, and looks again.
take
while tokens remain
  if not wall left
    turn left
  end
  if wall ahead
    turn right
  else
    move
    take
  end
end
