# Shrinks an RGBA picture to a quarter of its size, by averaging each box of 4 by 4 pixels.
source photo
target out
int w h x y dx dy row at level red green blue alpha

width w, out
shr w, w, 2
height h, out
for y, 0, h
  for x, 0, w
    move red, 8  # This rounds to the nearest.
    move green, 8
    move blue, 8
    move alpha, 8
    for dy, 0, 4
      shl row, y, 2
      add row, row, dy
      for dx, 0, 4
        shl at, x, 2
        add at, at, dx
        shl at, at, 2
        load8 level, photo[at, row]
        add red, red, level
        load8 level, photo[at + 1, row]
        add green, green, level
        load8 level, photo[at + 2, row]
        add blue, blue, level
        load8 level, photo[at + 3, row]
        add alpha, alpha, level
      end
    end

    shl at, x, 2
    shr red, red, 4
    store8 red, out[at, y]
    shr green, green, 4
    store8 green, out[at + 1, y]
    shr blue, blue, 4
    store8 blue, out[at + 2, y]
    shr alpha, alpha, 4
    store8 alpha, out[at + 3, y]
  end
end
