# Right: keeps its right hand on the wall, with a case for each turn.
if token here
  take
end
while tokens remain
  if not wall right
    turn right
    move
  else
    if not wall ahead
      move
    else
      if not wall left
        turn left
        move
      else
        repeat 2
          turn left
        end
        move
      end
    end
  end
  if token here
    take
  end
end
