# Follows the wall, but only for fifty moves.
take
repeat 50
  if tokens remain
    turn left
    while wall ahead
      turn right
    end
    move
    take
  end
end
