# Right: finds a corner, and sweeps each row there and back.
repeat 2
  while not wall ahead
    move
  end
  turn right
end
while tokens remain
  repeat 2
    while not wall ahead
      take
      move
    end
    turn right
    turn right
  end
  turn right
  if not wall ahead
    move
  end
  turn left
end
