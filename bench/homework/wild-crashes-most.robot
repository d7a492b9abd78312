# Zigzags, and trusts that a side is open.
while tokens remain
  take
  if wall ahead
    if wall left
      turn right
    else
      turn left
    end
    move
    take
    turn left
  else
    move
  end
end
