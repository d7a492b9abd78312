# Sweeps from wherever it starts.
repeat 4
  repeat 2
    while not wall ahead
      take
      move
    end
    take
    turn left
    if not wall ahead
      move
    end
  end
end
