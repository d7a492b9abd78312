# Never takes at either end, and paces up and down.
while tokens remain
  if wall ahead
    repeat 2
      turn left
    end
  else
    move
    if not wall ahead
      take
    end
  end
end
