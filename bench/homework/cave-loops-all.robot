# Never takes anything.
while tokens remain
  if wall left
    if wall ahead
      turn right
    else
      move
    end
  else
    turn left
    move
  end
end
