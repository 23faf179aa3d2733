# Stamps an RGBA mark on the target. It copies only the pixels that are at least half opaque.
source mark
target out
int w h x y at pixel alpha
bool is_opaque

width w, out
shr w, w, 2
height h, out
for y, 0, h
  for x, 0, w
    shl at, x, 2
    load8 alpha, mark[at + 3, y]
    le is_opaque, 128, alpha
    if is_opaque
      load32 pixel, mark[at, y]
      store32 pixel, out[at, y]
    end
  end
end
