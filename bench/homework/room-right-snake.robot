# Right: finds a corner, and snakes down the rows.
repeat 2
  while not wall ahead
    move
  end
  turn left
end
repeat 4
  repeat 7
    take
    move
  end
  take
  turn left
  move
  turn left
  repeat 7
    take
    move
  end
  take
  turn right
  if not wall ahead
    move
  end
  turn right
end
