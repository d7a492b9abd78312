# A right answer to the room exercise.

# Find a corner.
repeat 2
  while not wall ahead
    move
  end
  turn right
end

while tokens remain
  # Sweep this row, and come back.
  repeat 2
    while not wall ahead
      take
      move
    end
    turn right
    turn right
  end

  # Step across to the next row.
  turn right
  if not wall ahead
    move
  end
  turn left
end
