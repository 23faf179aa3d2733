# Turns gray bytes into black and white, and passes each one's error on to the next in its row.
source photo
target out
int w h x y level error
bool is_dark

width w, out
height h, out
for y, 0, h
  move error, 0
  for x, 0, w
    load8 level, photo[x, y]
    add error, error, level
    lt is_dark, error, 128
    select level, is_dark, 0, 255
    sub error, error, level
    store8 level, out[x, y]
  end
end
