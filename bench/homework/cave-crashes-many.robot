# This worked on the example!
take
while tokens remain
  if wall ahead
    turn right
  end
  move
  take
end
