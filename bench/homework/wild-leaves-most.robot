# Bounces about for a while.
repeat 10
  repeat 3
    while not wall ahead
      take
      move
    end
    turn right
  end
  take
  turn right
  if not wall ahead
    move
  end
  turn left
  turn left
end
