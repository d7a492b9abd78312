# Steps off the last row, if the last token was on it.
repeat 2
  while not wall ahead
    move
  end
  turn right
end
while tokens remain
  repeat 2
    while not wall ahead
      if token here
        take
      end
      move
    end
    turn right
    turn right
  end
  turn right
  move
  turn left
end
