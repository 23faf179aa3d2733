# Counts the bytes of each value. It adds them to 256 counts of four bytes, in its target.
source photo
target out
int w h x y at count

width w, photo
height h, photo
for y, 0, h
  for x, 0, w
    load8 at, photo[x, y]
    shl at, at, 2
    load32 count, out[at, 0]
    add count, count, 1
    store32 count, out[at, 0]
  end
end
